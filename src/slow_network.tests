// A network whose connections are slow to open, as they are to a registry that's distant or busy.
import net { Net }
import random
import tasks

// The first connections take as long to open as `delays` says, and any later ones take no time.
pub shared type Delays { pub delays: List<Duration> = [] }

pub fn Delays.next(edit self) -> Duration {
  if @delays.is_empty() { 0s } else { @delays.remove(0) }
}

// Some connections open at once, and the rest take up to three seconds.
pub fn random_delays(edit rng: random.Rng) -> List<Duration> {
  List.filled_by(12, _ => Duration.from_ms(rng.below(2) * rng.below(3000)))
}

pub shared port Dialing = Delays { next }

pub data SlowNetwork {}

pub SlowNetwork is Net {
  fn connect(self, host: net.Host, port: net.Port) -> Net.connect {
    _ = tasks.sleep(Dialing.next())
    Net.connect(host, port)
  }

  forward listen,
    listen_as,
    accept,
    connect_public,
    read,
    write,
    write_pieces,
    write_counted,
    read_some,
    peek,
    write_some,
    wait_for_any,
    wait_for_close,
    bytes_written,
    unacked_bytes,
    peer_key,
    cancel_on_close,
    shutdown,
    cancel_holder,
    close,
    reset_on_close,
    is_open,
    keep_open,
    attach_to_task
}
