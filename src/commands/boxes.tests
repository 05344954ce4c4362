// `boxes`: the lines that it prints for a message.
import server/scenarios { CommandResult, run_command, write_file }
import /src/main { with_tool }
import ./fixtures { covers, with_message }

test "boxes prints each box" with scenarios {
  expected = """
    {covers}
    start              end                 south   north     west     east  from  max wind  max waves
    2027-01-07T00:00Z  2027-01-07T12:00Z   0.00N   1.00N    0.00E    2.00E    NE     10 kt      1.0 m
    2027-01-07T00:00Z  2027-01-07T12:00Z   0.00N   1.00N    2.00E    3.00E     W     42 kt      6.2 m
    2027-01-07T00:00Z  2027-01-07T12:00Z   0.00N   1.00N    3.00E    4.00E     W     42 kt    unknown

    """
  with_message(() => {
    expect run_command("boxes message") == CommandResult { stdout: expected }
  })
}

const kept_message: [u8] = embed "../kept/seacast-1-atlantic.message"
const kept_boxes: [u8] = embed "../kept/seacast-1-atlantic.txt"

// If the times, places or numbers here change, so has the format. See message.tests.
test "a message from the first program still means what it did" with scenarios {
  with_tool(() => {
    write_file("message", kept_message)
    expect run_command("boxes message") == CommandResult { stdout: kept_boxes.utf8_lossy() }
  })
}
