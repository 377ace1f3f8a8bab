// These tests give each message a name that isn't plain.
import server/scenarios { CommandResult, run_command }
import ./machine { as_another_program, failure, with_tool }
import ./samples { p1_r1, unlabeled }

test "a message about what's in a page quotes its name, unless that's plain" with scenarios {
  (name, shown) = each(("a-1.pbm", "a-1.pbm"), ("a b", `"a b"`), ("a\nb", `"a\x0ab"`))
  with_tool([(name, unlabeled)], () => {
    expect run_command("read '{name}'")
      == failure(1, "{shown}: no label, or the picture has been altered")
    expect run_command("write '{name}' --page 1 --revision 1")
      == failure(1, "{shown}: too little shading to hold this label")
  })

  with_tool([(name, "")], () => {
    expect run_command("read '{name}'") == failure(2, "{shown}: it isn't a raw PBM (P4) file")
  })
}

test "a message about a folder or --out escapes its name, with no quotes" with scenarios {
  (name, shown) = each(("a b", "a b"), ("a\nb", `a\x0ab`))
  with_tool([("page", p1_r1), (name, "work")], () => {
    expect run_command("prices page --out '{name}'")
      == failure(2, "{shown}: it isn't a picture of prices, so it won't be replaced")
  })

  with_tool(() => {
    as_another_program(() => io.make_folders("./{name}"))
    expect run_command("restore '{name}'") == failure(1, "{shown}: no labeled pages")
  })
}

test "a message that a file can't be read escapes its name, with no quotes" with scenarios {
  (name, shown) = each(("a b", "a b"), ("a\nb", `a\u{a}b`))
  with_tool(() => {
    expect run_command("read '{name}'") == failure(2, "{shown}: no such file or folder")
  })
}

test "a name can't forge a line of a report" with scenarios {
  with_tool([("ch/a\nb.pbm", p1_r1)], () => {
    expect run_command("read 'ch/a\nb.pbm'")
      == CommandResult { stdout: "ch/a\u{fffd}b.pbm: page 1, revision 1\n" }
    expect run_command("restore ch")
      == CommandResult { stdout: "a\u{fffd}b.pbm -> p001.pbm\npage 1: revision 1\n" }
  })
}
