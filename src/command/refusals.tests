// The options and scenarios that the command refuses, and what it says about them.
import server/scenarios { CommandResult, run_command, write_file }
import /src/main { with_tool }
import ./cities { barge, mill_town }

fn refusal(message: Str) -> CommandResult {
  CommandResult { exit_code: 2, stderr: "detours: {message}\n" }
}

test "a bad option is refused" with scenarios {
  option = each("--loss 101", "--max-delay 0s", "--every 5", "--from 8", "--from 9:00 --until 9:00")
  with_tool(() => {
    result = run_command("lock {option}")
    expect result.exit_code == 2 and result.stdout == ""
    expect result.stderr.contains(option.cut(' ').0)
  })
}

test "a day that ends as it begins is refused by the names of both options" with scenarios {
  with_tool(() => {
    result =
      run_command("- --from 09:00 --until 09:00", input: "road Home Quay 1m\ndestination Quay\n")
    expect result.exit_code == 2 and result.stdout == ""
    expect result.stderr.contains("--from has to be before --until")
  })
}

test "a bad scenario is refused" with scenarios {
  with_tool(() => {
    write_file("latin1", [u8(0xe9)])
    expect run_command("missing") == refusal("\"missing\": no such file or folder")
    expect run_command("latin1") == refusal("the scenario isn't UTF-8")
    expect run_command("-", input: "") == refusal("there's no destination line")
    expect run_command("-", input: "\nsign A") == refusal("line 2: there's no junction named A")
  })
}

test "a canceled opening's name is refused on the line that's later in the day" with scenarios {
  input = """
    bridge Lock Market Quay 40s 20s
    destination Quay
    09:00 announce Lock barge 10:00 10:10
    07:00 announce Lock barge 08:00 08:10
    07:30 cancel Lock barge
    """
  with_tool(() => {
    expect run_command("-", input: input)
      == refusal("line 3: this bridge already has an opening of that name")
  })
}

test "a bad shortening, or a change after the shortened end, is refused by line" with scenarios {
  with_tool(() => {
    expect run_command("-", input: barge + "08:05 shorten Lock barge 08:20")
      == refusal("line 8: a shortened opening has to end earlier than it did")
    expect run_command("-", input: barge + "08:05 shorten Lock barge 08:04:59")
      == refusal("line 8: an opening can't be shortened to a time that has passed")
    expect run_command("-", input: barge + "07:45 shorten Lock barge 08:00")
      == refusal("line 8: an opening has to end after it starts")
    too_late = "08:05 shorten Lock barge 08:08\n08:08:01 cancel Lock barge"
    expect run_command("-", input: barge + too_late) == refusal("line 9: that opening is over")
  })
}

test "a bad drivers line is refused with its number" with scenarios {
  with_tool(() => {
    expect run_command("-", input: mill_town + "drivers Home Mill 08:00 09:00 1m\n")
      == refusal("line 7: Mill isn't a destination")
    cut_off = "drivers Yard Quay 08:00 09:00 1m\n{mill_town}road Mill Yard 1m oneway\n"
    expect run_command("-", input: cut_off) == refusal("line 1: no route leads from Yard to Quay")
  })
}
