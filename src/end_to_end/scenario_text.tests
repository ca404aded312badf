// How the command reads a scenario, and what it says about a mistake in one.
import server/scenarios { CommandResult, run_command, write_file }
import ../main { with_tool }
import ../samples { steady }
import ./saved { expect_output, saved }

test "a file with a byte-order mark, CR LF and the makers' own figures is read" with scenarios {
  with_tool(() => {
    write_file("spill.txt", "\u{feff}" + saved("makers_figures.txt").replace("\n", "\r\n"))
    expect run_command("spill.txt --hours 18 --histories 20")
      == CommandResult { stdout: saved("makers_figures.out") }
  })
}

test "a # in a name is part of it, and one after white space begins a comment" with scenarios {
  input = """
    #A note at the start of a line.
    spill amount=1000m3\t#A note after a tab.
    oil viscosity=10cSt distilled=20% max_water=70%
    weather wind=4m/s waves=0.5m temperature=25C
    skimmer kind=brush arrives=0h rate=20m3/h swath=20m name=Brush#1 #max_waves=0.1m
    tank arrives=0h capacity=40m3 name=Barge#2 turnaround=2h # See Barge#3.
    """
  expect_output(input, "--hours 12 --histories 20 --show 1", saved("hash_in_name_show.out"))
}

test "a no-break or wide space parts words, and a # after one begins a comment" with scenarios {
  input = """
    spill amount=1000m3\u{a0}#Pasted from a message.
    oil viscosity=10cSt distilled=20% max_water=70%
    weather wind=4m/s waves=0.5m temperature=25C
    skimmer kind=brush arrives=0h rate=20m3/h\u{3000}swath=20m name=Brush\u{202f}#max_waves=0.1m
    tank arrives=0h capacity=40m3 name=Barge\u{a0}turnaround=2h
    """
  expect_output(input, "--hours 12 --histories 20 --show 1", saved("pasted_spaces_show.out"))
}

test "a field that's joined to a name is refused" with scenarios {
  input = steady + """
    skimmer name=Brush kind=brush arrives=0h rate=20m3/h swath=20m
    tank arrives=0h capacity=40m3 name=Barge,turnaround=2h
    """
  with_tool(() => {
    expect run_command("-", input: input) == CommandResult {
      exit_code: 1,
      stderr: "thickens: line 5: the name Barge,turnaround=2h can't have = in it. Put a space before each field\n",
    }
  })
}

test "a misspelled field is refused" with scenarios {
  input = "{steady}tank name=Barge arrives=0h capacity=40m3 turnround=2h\n"
  with_tool(() => {
    expect run_command("-", input: input) == CommandResult {
      exit_code: 1,
      stderr: "thickens: line 4: tank has no field named turnround\n",
    }
  })
}

test "a # in a capacity is refused" with scenarios {
  input = "{steady}tank name=Barge arrives=0h capacity=40m3#big turnaround=2h\n"
  with_tool(() => {
    expect run_command("-", input: input) == CommandResult {
      exit_code: 1,
      stderr: "thickens: line 4: capacity must be a number followed by m3 or bbl\n",
    }
  })
}

test "a standby tank with another's name, or an eleventh, is a mistake" with scenarios {
  start = "{steady}skimmer name=Brush kind=brush arrives=0h rate=20m3/h swath=20m\n"
  barges = """
    tank name=Barge arrives=0h capacity=40m3
    standby name=Barge notice=2h capacity=400m3 cost=1200
    """
  totes =
    "ABCDEFGHIJK".char_list().map(c => "standby name=Tote-{c} notice=1h capacity=30m3 cost=50")
  with_tool(() => {
    expect run_command("-", input: start + barges)
      == CommandResult { exit_code: 1, stderr: "thickens: line 6: Barge is already listed\n" }
    expect run_command("-", input: start + totes.join("\n")) == CommandResult {
      exit_code: 1,
      stderr: "thickens: line 15: there can be at most 10 standby tanks\n",
    }
  })
}
