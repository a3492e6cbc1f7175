// Asks a registry one question over HTTP.
import json { Json }
import web
import ./schedulers { Lookup, Reply }
import ./lanes { Limits }

pub data Registry { name: Text, site: web.Site, timeout: Duration, limits: Limits }

data Question is Json { applicant: Text, fact: Text }

// A null says that the registry can't tell.
data Answer is Json { holds: Bool? }

// Only a 200 with a true or a false is an answer. In particular, a 404 doesn't mean no.
//
// It's a POST so that the applicant stays out of the registry's access log, and so that the client
// never sends it again by itself, after the question may have become pointless.
//
// Connecting can take seconds, so `confirm` is called when that's over, and the question is only
// sent if it agrees. The body goes as an upload, since a plain call gives no sign of that moment.
pub fn Registry.ask(self, lookup: Lookup, confirm: fn() -> Bool) -> Reply {
  require lookup.fact.registry == @name

  // It makes at most one request, so it follows no redirect either.
  claim web.Http.send.calls.size <= 1 and web.Upload.write.calls.size <= 1
  claim before web.Http.send(_, _, request) { request.max_redirects == 0 }

  // The request is about the lookup's applicant and fact.
  claim before web.Client.send(api, _, request) {
    identical(api.site, @site) and request.timeout == @timeout and request.body is :empty
  }

  claim before web.open_upload(_, _, time_limit, _) { time_limit == @timeout }
  claim before web.Upload.write(_, body) {
    json.spells(body, Question { applicant: lookup.applicant, fact: lookup.fact.name })
  }

  // A yes or a no is only ever what the registry's response said, after the question was sent.
  claim if result is :answer(_) { web.Upload.write called }
  claim if result is :answer(holds) {
    last web.Upload.finish returned sent and sent is :response(response) and says(response, holds)
  }

  question = json.encode(Question { applicant: lookup.applicant, fact: lookup.fact.name })
  api = web.Client { site: @site }
  headers: [(Str, Str)] = [("content-type", "application/json")]

  // With `truncate_body`, an error keeps its Retry-After even if its body breaks off.
  request = web.Request { method: "POST", headers, timeout: @timeout, truncate_body: true }
  var upload = web.open_upload(
    request,
    question.size,
    @timeout,
    it => api.send("/lookups", it),
  ) catch sent {
    return :failed(sent.describe(), 0s)
  }

  if not confirm() { return :withdrawn }
  _ = upload.write(question)  // If that fails, `finish` says why.
  sent = upload.finish()
  if sent is :response(response) { reply_in(response) } else { :failed(sent.describe(), 0s) }
}

spec fn says(response: web.Response, holds: Bool) -> Bool {
  response.status == 200 and response.parse_json<Answer>() returns answer and answer.holds == holds
}

fn reply_in(response: web.Response) -> Reply {
  claim if result is :answer(holds) { says(response, holds) }

  match response.status {
    200 => {
      answer = response.parse_json<Answer>() catch _ { return :failed("an unreadable reply", 0s) }
      if answer.holds is some(holds) { :answer(holds) } else { :no_answer("it couldn't tell") }
    }
    408 | 429 | 500..=599 =>
      :failed("status {response.status}", response.retry_after(Clock.now()) else 0s)
    else => :no_answer("status {response.status}")
  }
}
