// How --goal is read and refused.
import server/scenarios { CommandResult, run_command }
import ../main { printed_picture, refused, with_tool }

test "a goal is written as an amount in the events is, and the legend gives it" with scenarios {
  with_tool(() => {
    input = "time,amount\n2024-01-01,1499.999999\n2024-01-02,1500\n2024-01-03,2000"
    goal = each("1500", "1.5e3", "+1500.", "01500.0000000")
    labels = printed_picture("--goal {goal}", input).labels()
    expect labels.has("Goal: 1,500 a day")
    expect labels.has("Longest streak: 2 days, 2024-01-02 to 2024-01-03")
  })
}

test "a goal that isn't an amount above zero is refused" with scenarios {
  with_tool(() => {
    goal = each("0", "-0", "-1", "0.0000001", "1.0000001", "1,500", "1e13", "inf", "x", "''")
    ended = run_command("events --goal {goal}")
    expect ended.exit_code == 2 and ended.stdout == "" and ended.stderr.contains("--goal")
  })
}

test "a goal of zero is told to be above zero" with scenarios {
  with_tool(() => {
    expect run_command("--goal 0 --summary", input: "time,amount\n2024-03-01,5\n")
      == refused(2, "--goal: has to be above zero (see --help)")
  })
}

test "a goal that's too large is told the limit" with scenarios {
  with_tool(() => {
    expect run_command("events --goal 10000000000000 --summary") == refused(
      2,
      "--goal has to be a number with at most 6 decimal places and within 9.2 trillion of 0 (see --help)",
    )
  })
}

// The last two are on either side of the largest amount, once they have 6 decimal places.
const goal_digits: [i128; 5] = [0, 5, 10001, 9223372036854775807, 9223372036854775808]

type DigitsChoice = Int where 0 <= it < goal_digits.size
type Exponent = Int where -8 <= it <= 9

fn expect_reason(ended: CommandResult, exit_code: u8, broken: [Text]) {
  if broken.is_empty() {
    expect ended.exit_code == 0
  } else {
    expect ended.exit_code == exit_code and broken.any(rule => ended.stderr.contains(rule))
  }
}

test "a goal or an event's amount is only refused with a rule that it breaks" (
  choice: DigitsChoice,
  exponent: Exponent,
  is_negative: Bool,
) with scenarios {
  set_time_limit(120s)

  digits = goal_digits[choice]
  text = "{if is_negative { "-" } else { "" }}{digits}e{exponent}"
  billionths = digits * Int(10).pow(exponent + 9)
  most = (i128(Int.max_value()) + Int(is_negative)) * 1000
  var broken = List<Text>()
  if billionths % 1000 != 0 { broken.push("6 decimal places") }
  if billionths > most { broken.push("9.2 trillion") }
  with_tool(() => {
    expect_reason(run_command("--summary", input: "time,amount\n2024-03-01,{text}"), 1, broken)
    if is_negative or digits == 0 { broken.push("above zero") }
    expect_reason(run_command("events --summary --goal {text}"), 2, broken)
  })
}
