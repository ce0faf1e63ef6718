// The `serve` command. It answers all that has arrived before it reads any more.
import io
import time { Date }
import ./follower { Follower }
import ./request_reader { RequestReader }
import ./requests { Offer, Request }
import ./store { Receipt }
import ./tolerance { Tolerance }
import ./warnings { warn_if_expired, warn_if_outgrown }

// The input has ended, and some line of it was answered with `error`.
pub data InvalidRequests {}

type Server {
  follower: Follower,
  has_answered_error: Bool = false,
  has_warned_of_expiry: Bool = false,
  has_warned_of_limit: Bool = false,
}

// Without `today`, each request goes by the clock.
pub fn serve(folder: Path, today: Date?, edit tolerance: Tolerance) {
  var server = Server { follower: Follower.new(folder, today) }
  var reader = RequestReader.new(server.follower.seen.manifest.key)
  while io.read_stdin_chunk() is some(piece) {
    server.answer_all(reader.add(piece), edit tolerance)
  }

  server.answer_all(reader.finish(), edit tolerance)
  if server.has_answered_error { fail InvalidRequests {} }
}

fn Server.answer_all(edit self, requests: [Request], edit tolerance: Tolerance) {
  var done = 0
  while done < requests.size {
    match requests[done] {
      :offer(offer) => {
        @show(offer, edit tolerance)
        done += 1
      }
      :pass(_) => done += @take_passes(requests[done..])
      :invalid(_) => done += @acknowledge(requests[done..], 0)
    }
  }
}

fn Server.show(edit self, offer: Offer, edit tolerance: Tolerance) {
  claim before io.write_stdout(line) {
    any Follower.has_each(_, hashes, _) returned is_hidden {
      hashes == offer.candidates.map(candidate => candidate.hash)
        and is_hidden.size == hashes.size
        and line == offer.answer(is_hidden)
    }
  }

  is_hidden = @follower.has_each(offer.candidates.map(candidate => candidate.hash), edit tolerance)
  io.write_stdout(offer.answer(is_hidden))
}

// Passes share a commit, but none from beyond an offer. Returns how many requests it answered.
fn Server.take_passes(edit self, requests: [Request]) -> Size {
  run = requests[..requests.find_where(request => request is :offer(_)) else requests.size]
  var receipt: Receipt? = none
  @follower.record(run.filter_map(request => request.passed()), edit receipt) catch failure {
    _ = @confirm(run, receipt)
    fail failure
  }

  @confirm(run, receipt)
}

fn Server.confirm(edit self, requests: [Request], receipt: Receipt?) -> Size {
  Receipt { count, season } = receipt else return 0
  manifest = @follower.seen.manifest
  if not @has_warned_of_expiry { @has_warned_of_expiry = warn_if_expired(manifest, season) }
  if not @has_warned_of_limit { @has_warned_of_limit = warn_if_outgrown(manifest) }
  @acknowledge(requests, count)
}

// Answers up to the first offer, or the first pass beyond those recorded. Returns how many that is.
fn Server.acknowledge(edit self, requests: [Request], recorded: Size) -> Size {
  // Each request that it counts gets its own line, and no more passes get `ok` than were recorded.
  claim if succeeds {
    result <= requests.size
      and requests[..result].all(request => request is not :offer(_))
      and requests[..result].count(request => request is :pass(_)) <= recorded
      and io.printed() == requests[..result].flat_map(request => acknowledgment(request))
  }

  var answers = "", answered = 0, passes = 0
  for request in requests {
    match request {
      :pass(_) if passes < recorded => {
        answers.add("ok\n")
        passes += 1
      }
      :invalid(line_number) => {
        answers.add("error {line_number}\n")
        @has_answered_error = true
      }
      :pass(_) | :offer(_) => break
    }

    answered += 1
  }

  io.write_stdout(answers)
  answered
}

spec fn acknowledgment(request: Request) -> [u8] {
  if request is :invalid(line_number) { "error {line_number}\n".bytes } else { "ok\n".bytes }
}
