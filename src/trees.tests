// What `tree` lines do to each command. Marks, which also bear on the trees, are in marks.tests.
import server/scenarios { CommandResult, run_command }
import ./main { expect_refusal, triangle_report, with_tool }
import ./samples { stranded }

test "check uses the file's trees, and counts only those that have a lane" with scenarios {
  with_tool(() => {
    remedy = """
      Escape lanes: 4, on 1 spanning tree, for 3 of 3 routes
        b->c  down
        c->a  down
        a->c  up
        c->b  up
        Added space: 4 slots (+50.0%)

      Detours: at 1 of 3 points where a message can escape
        The worst adds 1 hop to the route on line 6:
          route   a b
          escape  a c b

      """
    analysis = triangle_report.cut_text("Escape lanes").0
      .replace("3 nodes, 6 buffers with 6 slots", "5 nodes, 8 buffers with 8 slots")
    input = samples.triangle + "link x y\ntree x y\ntree c a\ntree b c\n"
    expect run_command("check -", input: input)
      == CommandResult { exit_code: 1, stdout: analysis + remedy }
  })
}

test "run escapes through a node that's on no route, if the file's tree does" with scenarios {
  with_tool(() => {
    hub = "link h a\nlink h b\nlink h c\ntree h a\ntree h b\ntree h c\n"
    drained = run_command("run - --messages 20", input: samples.triangle + hub)
    expect drained.exit_code == 0 and drained.stdout.contains("h->a (escape)")
  })
}

test "every command refuses a bad tree line, or trees that strand a message" with scenarios {
  (trees, problem) = each<(Str, Text)>(
    (
      "tree a b\ntree c a\ntree b c\ntree a z\n",
      "line 9: b is already below c, so this closes a loop of tree lines",
    ),
    ("tree a b\ntree a c\ntree c b\n", "line 9: b already has a parent, a"),
    ("tree b c\n", stranded(5, "c", "a")),
    ("link x y\ntree x y\n", stranded(4, "b", "c")),
    ("link a x\ntree a x\ntree b c\n", stranded(5, "c", "a")),
    ("link c x\nlink x y\ntree a b\ntree a c\ntree x y\nroute a b c x y\n", stranded(12, "b", "y")),
    ("tree b c\nlink a a\n", "line 8: a can't be linked to itself"),
  )
  expect_refusal(samples.triangle + trees, problem)
}
