// Drawn runs of commands and requests get the same answers from a store as from a plain list.
import server/scenarios { move_clock, power_loss, start_command }
import ../layouts { Load }
import ./helpers { PairNumber, Step, answers, output_of, pair_lines, with_store }

fn spaced(profiles: [PairNumber]) -> Text { profiles.map(profile => " {profile}").join("") }

type Steps = List<Step> where it.size <= 20

test "a store agrees with a plain list of when each pair was recorded" (steps: Steps)
    with scenarios {
  with_store(() => {
    var season = 0, recorded = List<(Int, Int)>()
    for step in steps {
      match step {
        :record(from, count) => {
          _ = output_of("record db", pair_lines(from, from + count))
          for number in from..from + count { recorded.push((number, season)) }
        }
        :compact => _ = output_of("compact db")
        :resize(load) => _ = output_of("resize db {load}")
        :expire => _ = output_of("expire db")
        :next_season => {
          move_clock(24h * 91)
          season += 1
        }
        :power_cut => power_loss()
      }

      var safe = ""
      for number in 0..40 {
        is_hidden = recorded.has((number, season)) or recorded.has((number, season - 1))
        if not is_hidden { safe += pair_lines(number, number + 1) }
      }

      expect output_of("check db", pair_lines(0, 40)) == safe
    }
  })
}

type Worker = Int where 0 <= it < 2
type SmallPage = Int where 1 <= it <= 5
type Profiles = List<PairNumber> where it.size <= 8
type Line = pass(PairNumber) | offer(SmallPage, Profiles) | blank | wrong
type Lines = List<Line> where it.size <= 8

type LiveStep =
  | send(Worker, Lines)
  | record(PairNumber)
  | compact
  | resize(Load)
  | expire
  | next_season

type LiveSteps = List<LiveStep> where it.size <= 16

test "two serves agree with a plain list of when each pair was recorded" (steps: LiveSteps)
    with scenarios {
  with_store(() => {
    serves = [start_command("serve db"), start_command("serve db")]
    var season = 0, latest = Map<Int, Int>(), line_counts = [0, 0]
    for step in steps {
      match step {
        :send(worker, lines) => {
          var input = "", expected = ""
          for line in lines {
            line_counts[worker] += 1
            match line {
              :pass(profile) => {
                input += "pass ann {profile}\n"
                expected += "ok\n"
                latest[profile] = season
              }
              :offer(count, profiles) => {
                input += "offer ann {count}{spaced(profiles)}\n"
                var page = List<PairNumber>()
                for profile in profiles {
                  is_hidden = latest.get(profile) is some(passed) and season - passed < 2
                  if not is_hidden and not page.has(profile) { page.push(profile) }
                }

                expected += "show{spaced(page.first_items(count))}\n"
              }
              :blank => input += "\r\n"
              :wrong => {
                input += "pass ann\n"
                expected += "error {line_counts[worker]}\n"
              }
            }
          }

          expect answers(serves[worker], input) == expected
        }
        :record(profile) => {
          _ = output_of("record db", "ann {profile}")
          latest[profile] = season
        }
        :compact => _ = output_of("compact db")
        :resize(load) => _ = output_of("resize db {load}")
        :expire => _ = output_of("expire db")
        :next_season => {
          move_clock(24h * 91)
          season += 1
        }
      }
    }

    power_loss()
    for profile, passed in latest {
      line = "ann {profile}\n"
      expect output_of("check db", line) == if season - passed < 2 { "" } else { line }
    }
  })
}
