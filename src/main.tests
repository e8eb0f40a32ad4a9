// The command's exit codes and its output to the terminal, and what all its tests share. The tests
// of each rule are in command/.
import server/scenarios { CommandResult, run_command, write_file }

// Small enough to work out by hand. Київ was taught all three questions, and Львів only the first.
pub const sample = """
  topics: дроби, кути
  rates: taught 80%; untaught 20%
  question 1: marks 2
  question 2: marks 2; needs дроби
  question 3: marks 2; needs дроби, кути
  group Київ: pupils 5; covered дроби, кути
  group Львів: pupils 2
  plan Fixed: pass 2
    section: marks 2; draw 1
  plan Choice: pass 2
    section: marks 2; draw 2; answer 1
  """

pub const form_9: Str = embed "../examples/form-9.exam"

// A small exam, all but its `topics:` line, which has to list t1.
pub const after_topics = """
  rates: taught 80%; untaught 10%
  question 1: marks 1; needs t1
  group A: pupils 2
  plan P: pass 1
    section: marks 1; draw 1
  """

pub const luck_legend = """
  Unluckiest, luckiest: the pass chance on the group's worst and best paper.
  Too little taught: papers on which taught questions alone can't earn a pass.
  Draw's share: how much of the score's variance comes from which paper is drawn.
  """

// Runs a scene on a simulated machine, where the file `exam` holds the sample.
pub fn with_tool(scene: fn()) {
  scenarios.run(main, autostart: false, files: [("exam", sample)], scene)
}

// The lines that aren't blank, with their words one space apart.
pub fn printed_lines(command: Str) -> List<Text> {
  printed = run_command(command).stdout.lines()
  printed.map(line => line.words().list().join(" ")).filter(line => line != "")
}

test "a mistake in the file exits with 1, and one in the command with 2" with scenarios {
  with_tool(() => {
    write_file("bad", sample.replace("needs дроби", "needs дріб"))
    expect run_command("bad") == CommandResult {
      exit_code: 1,
      stderr: "fair-exams: bad, line 4: 'дріб' isn't on a 'topics:' line\n",
    }

    expect run_command("gone")
      == CommandResult { exit_code: 2, stderr: "fair-exams: gone: no such file or folder\n" }
    expect run_command("").exit_code == 2
  })
}

test "a plan that the file doesn't have exits with 2" with scenarios {
  text = """
    topics: a
    rates: taught 80%; untaught 10%
    question 1: marks 1; pool x
    question 2: marks 1; pool x
    question 3: marks 1; needs a
    group G:
    plan P: pass 1
      section: marks 1; from x; draw 2
    """
  with_tool(() => {
    write_file("exam", text)
    expect run_command("exam --plan Oral") == CommandResult {
      exit_code: 2,
      stderr: "fair-exams: there's no plan named 'Oral'. The plans are: P\n",
    }
  })
}

test "a name can't send commands to the terminal" with scenarios {
  with_tool(() => {
    write_file("exam", sample.replace("Choice", "\u{1b}[2J"))
    expect not run_command("exam").stdout.contains("\u{1b}")
  })
}

// This code makes a terminal hide all the text after it.
test "a name in an error message can't send commands to the terminal" with scenarios {
  with_tool(() => {
    write_file("exam", sample.replace(each("Choice", "pupils 2"), "\u{1b}[8m"))
    complaint = run_command("exam --plan Oral").stderr
    expect complaint.contains("[8m") and not complaint.contains("\u{1b}")
  })
}
