import ./units { Period }

fn call(port: Str, start: Time, end: Time, service: Str = "pump") -> Call {
  Call { port, stay: Period { start, end }, services: [service] }
}

// The plan is out of order. Bergen's stay is too short for the work, and Kiel only does injectors.
const plan: List<Call> = [
  call("Riga", 80, 90),
  call("Hull", 10, 20),
  call("Oslo", 30, 35),
  call("Bergen", 40, 44),
  call("Kiel", 50, 70, service: "injector"),
]

// Where a pump job that takes 5 goes, with a margin of 10.
fn placed(due: Int, now: Time = 0, calls: [Call] = plan) -> Text {
  work = Work { kind: "pump", length: 5 }
  match target(calls, work, due, now, 10) {
    :last_choice(chosen) => chosen.port
    :no_choice => match next_port(calls, work, now, _ => true) {
      :held_at(next) => "flagged, then {next.port}"
      :none_with_room => "flagged, with no room"
      :none_planned => "flagged, then nothing"
    }
    :after_plan => "later"
  }
}

test "a job goes to the last port that has the service and the time" {
  expect placed(75) == "Oslo"
  expect placed(85) == "Riga"
}

test "of two calls that arrive together, the one that leaves last is the later" {
  calls: List<Call> = [call("Hull", 10, 30), call("Oslo", 10, 20)]
  either_way = each(calls, calls.reversed())
  expect placed(25, calls: either_way) == "Hull"
  expect placed(5, calls: either_way) == "flagged, then Oslo"
}

test "arriving just as the limit is reached is too late" {
  expect placed(31) == "Oslo"
  expect placed(30) == "Hull"
  expect placed(10) == "flagged, then Hull"
}

test "a call that's under way is used only if enough of it is left" {
  expect placed(25, now: 15) == "Hull"
  expect placed(25, now: 16) == "flagged, then Oslo"
}

test "an overdue job is flagged, even in port" {
  expect placed(each(-5, 12), now: 12) == "flagged, then Hull"
}

test "a job that's due well after the plan ends can wait" {
  expect placed(100) == "Riga"
  expect placed(101) == "later"
}

test "with no calls to come, the margin counts from now" {
  expect placed(10, calls: []) == "flagged, then nothing"
  expect placed(11, calls: []) == "later"
  expect placed(210, now: 200) == "flagged, then nothing"
}
