// What `show`, `compare` and `boxes` all do with a message that's text, or that's damaged.
import codec
import server/scenarios { CommandResult, read_file_bytes, run_command, write_file }
import /src/mail { text_message }
import /src/main { with_tool }
import ./fixtures { damaged, short_route, with_message }

// Returns what `show`, `compare` and `boxes` make of a message.
fn read_on_board(message: [u8]) -> List<CommandResult> {
  write_file("message", message)
  write_file("short.csv", short_route)
  track = "short.csv --depart 2027-01-07T00:00Z --speed 13"
  [
    run_command("show message {track}"),
    run_command("compare message {track} --speed 25 --wind-limit 34 --wave-limit 5"),
    run_command("boxes message"),
  ]
}

test "a text message prints what its bytes would, however it's been wrapped" with scenarios {
  mailed = each(
    text_message,
    text_message.replace("\n", ""),
    "\r\n\t sIE9BgKAyh GQHAKA64MBkBw \r\n\t H5NkEBAGBI QtDjPOu2E7OLZ \r\n"
      + "\t ooEeqnZM60 NOMEU+36gGNev \r\n\t 3BVukkldA= = \r\n\r\n",
  )

  with_tool(() => {
    printed = read_on_board(mailed)
    expect printed.all(each => each.exit_code == 0)
    expect printed == read_on_board(codec.from_base64(text_message) else panic("it's Base64"))
    expect printed[0].stdout.lines() == [
      "Covers 2027-01-07T00:00Z to 2027-01-07T12:00Z, 40.00N to 42.00N, 60.00W east to 53.00W.",
      "time                  lat      lon  from  max wind  max waves",
      "2027-01-07T00:00Z  40.50N   59.70W     W     24 kt      4.0 m",
      "2027-01-07T02:28Z  40.51N   59.00W   WNW     32 kt      4.2 m",
      "2027-01-07T05:59Z  40.51N   58.00W    NW     34 kt      4.2 m",
      "2027-01-07T06:00Z  40.51N   57.99W   NNW     36 kt      5.8 m",
      "2027-01-07T09:29Z  40.50N   57.00W   NNE     44 kt      6.0 m",
      "2027-01-07T10:53Z  40.50N   56.60W   NNE     44 kt      6.0 m",
    ]

    expect printed[1].stdout.lines()[2..] == [
      "over     13.0 kt  2027-01-07T10:53Z     44 kt      6.0 m    4:53     0:00  2027-01-07T06:00Z  short.csv",
      "over     25.0 kt  2027-01-07T05:39Z     34 kt      5.4 m    0:44     0:00  2027-01-07T04:55Z  short.csv",
    ]
  })
}

test "text that's been changed, quoted or left without padding shows no weather" with scenarios {
  mailed = each(
    text_message.replace("BAGB", "BAAB"),
    text_message.lines().map(line => "> {line}\n").join(""),
    text_message.replace("=", ""),
  )

  with_tool(() => {
    for printed in read_on_board(mailed) { expect printed == damaged }
  })
}

test "a message that was cut short shows no weather" with scenarios {
  with_message(() => {
    bytes = read_file_bytes("message") else panic("it was just packed")
    write_file("message", bytes[..bytes.size - 1])
    expect run_command("boxes message") == damaged
    expect run_command("show message route.csv --depart 2027-01-07T00:00Z --speed 18") == damaged
  })
}
