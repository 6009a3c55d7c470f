// Names in a file, through the whole command.
import server/scenarios { CommandResult, run_command }
import ../main { expect_refused, with_tool }
import ../sheets { header }

test "Rene and René each keep their own money" with scenarios {
  with_tool(() => {
    expect run_command("- -o trip.svg", input: header + "Dinner,£30,René,René; Rene; Bob\n")
      == CommandResult { stderr: "Rene pays René £10.00\nBob pays René £10.00\n" }
  })
}

test "tabs, other headings and other shapes of a name are read" with scenarios {
  sheet = "Item\tCost\tWho paid\tSplit_between\nTea\t£10\tO'Neil\tO’Neil | Jo-Ann | Bob\n"
    + "Pie\t£5\tJO–ANN\u{200b}\teverybody\n"
  with_tool(() => {
    expect run_command("- --statement", input: sheet) == CommandResult {
      stdout: """
        what,amount,paid by,O'Neil,Jo-Ann,Bob
        Tea,10.00,O'Neil,3.34,3.33,3.33
        Pie,5.00,Jo-Ann,1.66,1.67,1.67
        Had,15.00,,5.00,5.00,5.00
        Paid,15.00,,10.00,5.00,0.00
        Balance,0.00,,5.00,0.00,-5.00

        """,
      stderr: "Bob pays O'Neil £5.00\n",
    }
  })
}

test "a name can't hide the repayments in a terminal" with scenarios {
  with_tool(() => {
    expect run_command("-", input: header + "Tea,3,Ann\u{1b}[8m,Bob").stderr
      == "Bob pays Ann[8m 3.00\n"
  })
}

test "an amount for a name leaves no picture" with scenarios {
  with_tool(() => {
    expect_refused(
      header + "Cake,£12,Bob,everyone\nVilla,£1,250.00,Ann\n",
      "line 3: '250.00' is an amount, and can't be a name",
    )
  })
}

test "leaving someone out doesn't make a new person" with scenarios {
  (others, name) = each(
    ("", "everyone(except Cy)"),
    ("", "everyone-Cy"),
    ("", "all-but-Cy"),
    ("everyone; ", "–Cy"),
  )
  with_tool(() => {
    expect_refused(
      header + "Tea,£3,Cy,Bob\nDinner,£90,Ann,{others}{name}\n",
      "line 3: '{name}' isn't plainly one person; leave someone out as in 'everyone; Cy x0'",
    )
    expect run_command("picnic.csv --guests 'Ann; Bob; Cy; {name}'") == CommandResult {
      exit_code: 2,
      stderr: "underground: --guests: '{name}' isn't plainly one person\n",
    }
  })
}
