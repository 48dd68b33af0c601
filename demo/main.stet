// Two handhelds trade creatures. The cable is knocked out twice on the way, and then the trade is
// tried again with a cable that comes out for good.
import cablelink { Event, Handheld, Pull, Setup, State }
import ../assembler { assemble }

const name_size = 8

// The creature stays as it is until the whole of the other one is in the inbox. Both sides are told
// of each byte or neither is, so either both of them trade or neither does.
fn trader(command: Str) -> List<u8> {
  assemble("""
            call  aim
    offer:  load_x
            {command}
            wait
            jump_nonzero offer  ; It didn't go through, so offer the same byte again.
            receive
            inc_x
            swap_xy
            store_x
            inc_x
            swap_xy
            repeat offer

            call  aim
    keep:   swap_xy
            load_x
            inc_x
            swap_xy
            store_x
            inc_x
            repeat keep
            halt

    aim:    point 0x8000        ; y is the inbox, and x is the creature.
            swap_xy
            point creature
            count {name_size}
            ret
    creature:
    """)
}

fn creature_in(state: State) -> Text {
  at = trader("send").size
  state.memory[at..at + name_size].utf8_lossy()
}

fn print_log(log: [Event]) {
  var bits = ""
  for event in log {
    line = match event {
      :pulse(pulse) => {
        bits.push(if pulse.sent { '1' } else { '0' })
        continue
      }
      :swapped(swap) => "{Char(swap.sent)} <-> {Char(swap.answer)}"
      :unanswered(_) => "nobody was listening"
      :cut_off(cut) => "cut off after {cut.pulses.with_noun("bit", "bits")}"
      :unplugged(time) => {
        Console.print("  -- cable out at {time}")
        continue
      }
      :plugged_in(time) => {
        Console.print("  -- cable in at {time}")
        continue
      }
    }

    Console.print("  {bits.pad_end(8, '.')}  {line}")
    bits.clear()
  }
}

fn setup_with(pulls: [Pull]) -> Setup {
  Setup {
    left: Handheld { program: concat([trader("send"), "Mossling"]), hertz: 4_194_304 },
    right: Handheld { program: concat([trader("listen"), "Emberkit"]), hertz: 4_190_000 },
    pulls: copy pulls,
  }
}

fn trade(pulls: [Pull]) {
  outcome = cablelink.run(setup_with(pulls), 20ms)
  print_log(outcome.log)
  Console.print("Left has {creature_in(outcome.left)}, and right has {creature_in(outcome.right)}.")
  cycles = outcome.left.cycle + outcome.right.cycle
  Console.print("That took {cycles.with_commas()} cycles and {outcome.switches} switches.")
}

fn main() {
  Console.print("Left offers Mossling, and right offers Emberkit, over a loose cable.")
  trade([Pull { at: 2400us, lasting: 1ms }, Pull { at: 7200us, lasting: 5us }])

  Console.print("\nThe same again, but someone walks off with the cable.")
  trade([Pull { at: 3500us }])
}
