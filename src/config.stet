// The operator's file of registries, facts and permits.
import json { Json }
import settings
import system { Setting }
import web
import ./applications { Name }
import ./conditions { Condition }
import ./lanes { Limits, Positive, Rate }
import ./permits { Fact, Permit }
import ./registries { Registry }

pub data ConfigFile is Json {
  registries: Map<Text, RegistryEntry>,
  facts: Map<Text, FactEntry>,
  permits: Map<Text, Condition>,
}

pub data RegistryEntry {
  url: Setting,
  sensitivity: Int,
  max_concurrent: Positive,
  max_per_second: Rate?,
  timeout_ms: Positive = 10_000,
  attempts: Positive = 3,
  retry_delay_ms: Positive = 500,
  give_up_after_ms: Positive = 60_000,
}

pub data FactEntry { registry: Text, document: Name }

pub data Config { registries: List<Registry>, permits: Map<Text, Frozen<Permit>> }

pub data BadConfig { problem: Text }

pub fn Config.new(file: ConfigFile) -> Config {
  var facts = Map<Text, Fact>()
  for name, entry in file.facts {
    source = file.registries.get(entry.registry)
      else fail bad("fact", name, "there's no registry {json.quote(entry.registry)}")
    facts[name] = Fact {
      name,
      registry: entry.registry,
      sensitivity: source.sensitivity,
      document: entry.document,
    }
  }

  var permits = Map<Text, Frozen<Permit>>()
  for name, condition in file.permits {
    permit = Permit.new(condition, facts) catch mistake { fail bad("permit", name, "{mistake}") }
    permits[name] = Frozen.of(permit)
  }

  Config { registries: file.registries.map((name, entry) => registry_of(name, entry)), permits }
}

fn registry_of(name: Str, entry: RegistryEntry) -> Registry {
  url = settings.parse_url(entry.url) else fail bad("registry", name, "its url isn't an HTTP URL")
  site = web.site(url) catch e { fail bad("registry", name, e.operator_message()) }
  Registry {
    name,
    site,
    timeout: Duration.from_ms(entry.timeout_ms),
    limits: Limits {
      max_concurrent: entry.max_concurrent,
      max_per_second: entry.max_per_second,
      attempts: entry.attempts,
      retry_delay: Duration.from_ms(entry.retry_delay_ms),
      give_up_after: Duration.from_ms(entry.give_up_after_ms),
    },
  }
}

fn bad(kind: Str, name: Str, problem: Str) -> BadConfig {
  BadConfig { problem: "{kind} {json.quote(name)}: {problem}" }
}
