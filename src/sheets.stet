// The sheets that preview the player's rewrites and announce everyone's.
import extra/tui { Run, Style }
import ./board { Board }
import ./cards { Seat, per_seat }
import ./game { player_name, you }
import ./look { in_full, run, shorthand, signed }
import ./paper { Sheet, faint_on_sheet, inked, on_sheet }
import ./rules { Rewrite, Slot }
import ./scoring { Scores, preview }

const rule_width = 17
const shift_width = 6
const bold = Style { ..on_sheet, bold: true }

fn name_columns() -> Run {
  run(Seat.all.map(seat => player_name(seat).pad_start(shift_width)).join(""), bold)
}

fn shift_columns(shifts: Scores, paper: Style) -> List<Run> {
  shifts.map(shift => {
    run((if shift == 0 { "·" } else { signed(shift) }).pad_start(shift_width), inked(shift, paper))
  })
}

// Has a tab for each rule. Below them is each way to rewrite the rule that's `shown`, with how it
// would move everyone's score.
pub fn rewrite_menu(board: Board, shown: Slot, selected: Rewrite?) -> Sheet {
  var tabs = List<Run>()
  for slot, rule in board.rules {
    style = if board.wet_slot() == slot {
      Style { ..faint_on_sheet, strike: true }
    } else {
      Style { ..on_sheet, bold: slot == shown, reverse: slot == shown }
    }

    tabs.push(run(" {slot + 1} {shorthand(rule)} ", style))
  }

  heading = run("  becomes".pad_end(rule_width), faint_on_sheet)
  var lines: List<List<Run>> = [tabs, [heading, name_columns()]]
  for rewrite in board.rewrites() {
    if rewrite.slot != shown { continue }
    (marker, paper) = if rewrite == selected {
      ("▸", Style { ..bold, background: :numbered(222) })
    } else {
      (" ", on_sheet)
    }

    label = run("{marker} {in_full(rewrite.rule)}".pad_end(rule_width), paper)
    lines.push([label] + shift_columns(preview(board, rewrite), paper))
  }

  Sheet { title: "Rewrite rule {shown + 1}: {in_full(board.rules[shown])}", lines }
}

// Says what the latest rewrite was, and how it moved everyone's score.
pub fn announcement(board: Board) -> Sheet {
  latest = board.amendments.last() else panic("a rule has just been rewritten")
  undoing = preview(board, Rewrite { slot: latest.slot, rule: latest.before })
  verb = if latest.seat == you { "rewrite" } else { "rewrites" }
  Sheet {
    title: "{player_name(latest.seat)} {verb} rule {latest.slot + 1}",
    lines: [
      [],
      [
        run(in_full(latest.before), Style { ..faint_on_sheet, strike: true }),
        run(" → ", on_sheet),
        run(in_full(latest.after), bold),
      ],
      [],
      [run("".pad_end(rule_width), on_sheet), name_columns()],
      [run("Scores move by".pad_end(rule_width), on_sheet)]
        + shift_columns(per_seat(seat => -undoing[Int(seat)]), bold),
    ],
  }
}
