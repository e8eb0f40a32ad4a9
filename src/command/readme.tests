// The examples in README.md run as they're shown.
import server/scenarios { run_command, write_file }
import ../main { form_9, with_tool }

const readme: Str = embed "../../README.md"

// What's in each of its blocks of text.
fn shown() -> List<Text> {
  readme.split_text("```text\n").list()[1..].map(rest => "{rest.cut_text("```").0}")
}

test "README.md's exam and reports are what the program reads and prints" with scenarios {
  [report, own_exam, own_report, course] = shown() else panic("README.md has four examples")
  with_tool(() => {
    write_file("form-9.exam", form_9)
    expect run_command("form-9.exam").stdout == report
    expect run_command("form-9.exam --hours 2").stdout == "{report}\n{course}"

    write_file("my.exam", own_exam)
    expect run_command("my.exam").stdout.starts_with("{own_report}\nLUCK OF THE DRAW")
  })
}
