import server/scenarios { read_file, run_command }
import ./key_reader
import ./reader

test "the saved picture shows the puzzle that was printed" with scenarios {
  with_tool(() => {
    printed = notation.parse_puzzle(run_command("make -l easy -s 3 --puzzle p.svg").stdout)
    expect read_file("p.svg") == picture.puzzle_svg(printed, "10 pads, easy, seed 3")
  })
}

test "both pictures are of the puzzle that was printed, and the key solves it" with scenarios {
  (command, input) = each(
    ("make -l easy -s 3", ""),
    ("make -l hard -s 2", ""),
    ("make --pads 12 --width 4 --height 3 -s 1", ""),
    ("fit - -s 1", ".##\nS##\n.#."),
    ("fit - -l expert -s 1", "####\n".repeat(4)),
    ("fit - -l easy -s 1", "##.##.##\n".repeat(2)),
  )

  with_tool(() => {
    result = run_command("{command} -p p.svg -k k.svg", input: input)
    printed = reader.view_of_text(result.stdout)
    expect result.exit_code == 0
    expect read_file("p.svg") is some(sheet) and reader.view_of_picture(sheet) == printed
    key_reader.expect_key_to(printed, read_file("k.svg") else panic("no key"))
  })
}

test "solve draws the puzzle that it read, and the order that it printed" with scenarios {
  with_tool(() => {
    puzzle = "1 o o\n2 o o\no o 9"
    result = run_command("solve - -p p.svg -k k.svg", input: puzzle)
    expect result.exit_code == 0
    expect read_file("p.svg") is some(sheet)
      and reader.view_of_picture(sheet) == reader.view_of_text(puzzle)
    key = read_file("k.svg") else panic("no key")
    expect reader.view_of_picture(key) == reader.view_of_text(result.stdout)
    key_reader.expect_key_to(reader.view_of_text(puzzle), key)
  })
}

test "a picture isn't saved over the input, or for a faulty puzzle" with scenarios {
  with_tool(() => {
    expect run_command("solve square.txt -p ./square.txt")
      == refusal(2, "--puzzle would overwrite the input")
    expect read_file("square.txt") == "1 2\no o\n"
    expect run_command("solve - -p p.svg", input: "1 o\no o").exit_code == 1
    expect read_file("p.svg") is none
    expect run_command("solve square.txt -p nowhere/p.svg").exit_code == 2
  })
}

test "the key is saved, but not over the input or the puzzle" with scenarios {
  with_tool(() => {
    expect run_command("solve square.txt -p p.svg -k k.svg").exit_code == 0
    expect read_file("k.svg") is some(key)
      and key.contains("Key: 4 pads")
      and key.contains(">4</text>")
    expect read_file("p.svg") is some(sheet) and not sheet.contains(">4</text>")
    expect run_command("solve square.txt --key {each("square.txt", "./square.txt")}")
      == refusal(2, "--key would overwrite the input")
    expect run_command("solve square.txt -p x.svg -k ./x.svg").stderr
      == "frog: --key would overwrite the puzzle\n"
    expect read_file("x.svg") == read_file("p.svg")
  })
}
