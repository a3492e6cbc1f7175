// The operator's file of registries, facts and permits.
import json { Json }
import settings
import system { Setting }
import web
import ./applications { Name }
import ./conditions { Condition }
import ./lanes { Limits, Positive, Rate }
import ./permits { Days, Fact, Permit }
import ./registries { Registry }

pub data ConfigFile is Json {
  registries: Map<Text, RegistryEntry>,
  facts: Map<Text, FactEntry>,
  permits: Map<Text, Condition>,
}

pub data RegistryEntry {
  url: Setting,
  sensitivity: Int,
  max_concurrent: Positive,
  max_per_second: Rate?,
  timeout_ms: Positive = 10_000,
  attempts: Positive = 3,
  retry_delay_ms: Positive = 500,
  give_up_after_ms: Positive = 60_000,
  answer_life_days: Days = 30,
}

pub data FactEntry { registry: Text, document: Name }

pub type Config {
  pub readonly registries: List<Registry>,
  pub readonly permits: Map<Text, Frozen<Permit>>,
  pub readonly titles: Set<Text>,  // Each fact's document, even if no permit uses the fact.
}
  claim every _, permit in @permits {
    every fact in permit.facts {
      any registry in @registries { registry.name == fact.registry }
    }
  }

pub data BadConfig { problem: Text }

pub fn Config.new(file: ConfigFile) -> Config {
  // Each permit has the condition that the file gives it, and each fact the file's registry,
  // rank and answer life.
  claim if succeeds {
    every name, permit in result.permits { file.offers(name, permit) }
  }

  claim if succeeds {
    every registry in result.registries {
      file.registries.get(registry.name) is some(entry) and entry.describes(registry)
    }
  }

  var facts = Map<Text, Fact>()
  for name, entry in file.facts {
    invariant every key, fact in facts { fact.name == key and file.defines(fact) }

    source = file.registries.get(entry.registry)
      else fail bad("fact", name, "there's no registry {json.quote(entry.registry)}")
    facts[name] = Fact {
      name,
      registry: entry.registry,
      sensitivity: source.sensitivity,
      document: entry.document,
      answer_life_days: source.answer_life_days,
    }
  }

  var permits = Map<Text, Frozen<Permit>>()
  for name, condition in file.permits {
    invariant every key, permit in permits { file.offers(key, permit) }

    permit = Permit.new(condition, facts) catch mistake { fail bad("permit", name, "{mistake}") }
    permits[name] = Frozen.of(permit)
  }

  Config {
    registries: file.registries.map((name, entry) => registry_of(name, entry)),
    permits,
    titles: Set.of(file.facts.map((_, entry) => entry.document)),
  }
}

spec fn ConfigFile.offers(self, name: Text, permit: Permit) -> Bool {
  @permits.get(name) is some(condition)
    and identical(permit.condition, condition)
    and every fact in permit.facts { @defines(fact) }
}

spec fn ConfigFile.defines(self, fact: Fact) -> Bool {
  @facts.get(fact.name) is some(entry)
    and fact.registry == entry.registry
    and fact.document == entry.document
    and @registries.get(fact.registry)?.sensitivity == fact.sensitivity
    and @registries.get(fact.registry)?.answer_life_days == fact.answer_life_days
}

spec fn RegistryEntry.describes(self, registry: Registry) -> Bool {
  registry.timeout == Duration.from_ms(@timeout_ms)
    and registry.limits.max_concurrent == @max_concurrent
    and registry.limits.max_per_second == @max_per_second
    and registry.limits.attempts == @attempts
    and registry.limits.retry_delay == Duration.from_ms(@retry_delay_ms)
    and registry.limits.give_up_after == Duration.from_ms(@give_up_after_ms)
}

fn registry_of(name: Str, entry: RegistryEntry) -> Registry {
  claim if succeeds { result.name == name and entry.describes(result) }

  url = settings.parse_url(entry.url) else fail bad("registry", name, "its url isn't an HTTP URL")
  site = web.site(url) catch e { fail bad("registry", name, e.operator_message()) }
  Registry {
    name,
    site,
    timeout: Duration.from_ms(entry.timeout_ms),
    limits: Limits {
      max_concurrent: entry.max_concurrent,
      max_per_second: entry.max_per_second,
      attempts: entry.attempts,
      retry_delay: Duration.from_ms(entry.retry_delay_ms),
      give_up_after: Duration.from_ms(entry.give_up_after_ms),
    },
  }
}

fn bad(kind: Str, name: Str, problem: Str) -> BadConfig {
  BadConfig { problem: "{kind} {json.quote(name)}: {problem}" }
}
