// Extending an open permit to another point.
import server/scenarios
import /src/main { expect_flagged, expect_pass }

test "an extension shows in its point's history, and gives the permit no sheet" with scenarios {
  input = """
    point breaker holes 3
    point drain holes 2
    permit seal covers breaker
    crew fitters
      06:00 shift ann
      06:10 ann locks breaker
      06:30 ann opens seal
      08:50 ann locks drain
      09:00 ann extends seal to drain
      15:00 ann closes seal
      15:10 ann unlocks breaker drain
      15:30 shift ends
    """
  stdout = """
    breaker (3 holes)
      day 1 06:10  1 lock   ann locks
      day 1 06:30  1 lock   permit seal opens
      day 1 15:00  1 lock   permit seal closes
      day 1 15:10  0 locks  ann unlocks

    drain (2 holes)
      day 1 08:50  1 lock   ann locks
      day 1 09:00  1 lock   permit seal is extended to it
      day 1 15:00  1 lock   permit seal closes
      day 1 15:10  0 locks  ann unlocks

    No step failed, out of 9.

    """
  expect_pass(input, stdout)
}

test "an extension shows on the permit's sheet, and a handover carries its point too"
    with scenarios {
  input = """
    point breaker holes 3
    point drain holes 3
    permit seal covers breaker
    crew operations
      05:30 shift olga
      05:40 olga locks breaker drain
      06:30 olga opens seal
      09:00 olga extends seal to drain
      20:00 olga closes seal
    crew fitters
      06:00 shift ann
      06:10 ann locks breaker drain
      06:35 ann signs on seal
      18:00 shift cy for ann
      19:00 cy signs off seal
      19:10 cy unlocks breaker drain
    """
  stdout = """
    breaker (3 holes)
      day 1 05:40  1 lock   olga locks
      day 1 06:10  2 locks  ann locks
      day 1 06:30  2 locks  permit seal opens
      day 1 18:00  3 locks  cy locks, taking over from ann
      day 1 18:00  2 locks  ann unlocks, handing over to cy
      day 1 19:10  1 lock   cy unlocks
      day 1 20:00  1 lock   permit seal closes
      Still locked by olga.

    drain (3 holes)
      day 1 05:40  1 lock   olga locks
      day 1 06:10  2 locks  ann locks
      day 1 09:00  2 locks  permit seal is extended to it
      day 1 18:00  3 locks  cy locks, taking over from ann
      day 1 18:00  2 locks  ann unlocks, handing over to cy
      day 1 19:10  1 lock   cy unlocks
      day 1 20:00  1 lock   permit seal closes
      Still locked by olga.

    permit seal
      day 1 06:30  0 workers  olga opens
      day 1 06:35  1 worker   ann signs on
      day 1 09:00  1 worker   olga extends it to drain
      day 1 18:00  2 workers  cy signs on, taking over from ann
      day 1 18:00  1 worker   ann signs off, handing over to cy
      day 1 19:00  0 workers  cy signs off
      day 1 20:00  0 workers  olga closes

    No step failed, out of 15.

    """
  expect_pass(input, stdout)
}

test "an extension outlasts a closing, and its point comes last in the permit" with scenarios {
  input = """
    point drain holes 2
    point breaker holes 2
    permit seal covers breaker
    crew fitters
      06:00 shift ann
      06:10 ann locks breaker drain
      06:30 ann opens seal
      09:00 ann extends seal to drain
      15:00 ann closes seal
      15:10 ann unlocks breaker drain
      day 2
      06:30 ann opens seal
      06:40 ann locks breaker drain
      06:50 ann opens seal
    """
  stdout = """
    drain (2 holes)
      day 1 06:10  1 lock   ann locks
      day 1 09:00  1 lock   permit seal is extended to it
      day 1 15:00  1 lock   permit seal closes
      day 1 15:10  0 locks  ann unlocks
      day 2 06:30  FAILED   ann can't open seal (line 12)
      day 2 06:40  1 lock   ann locks
      day 2 06:50  1 lock   permit seal opens
      Still locked by ann.

    breaker (2 holes)
      day 1 06:10  1 lock   ann locks
      day 1 06:30  1 lock   permit seal opens
      day 1 15:00  1 lock   permit seal closes
      day 1 15:10  0 locks  ann unlocks
      day 2 06:30  FAILED   ann can't open seal (line 12)
      day 2 06:40  1 lock   ann locks
      day 2 06:50  1 lock   permit seal opens
      Still locked by ann.

    Permits still open: seal

    1 of 12 steps would have failed:
      line 12, day 2 06:30, crew fitters: ann can't open seal: there's no lock on breaker, drain

    """
  expect_flagged(input, stdout)
}

test "signing on needs a lock on the added point, but only for that permit" with scenarios {
  input = """
    point breaker holes 3
    point drain holes 3
    permit seal covers breaker
    permit motor covers breaker
    crew fitters
      06:00 shift ann, bo
      06:10 ann locks breaker drain
      06:15 bo locks breaker
      06:30 ann opens seal motor
      09:00 bo extends seal to drain
      09:30 bo signs on seal motor
    """
  stdout = """
    breaker (3 holes)
      day 1 06:10  1 lock   ann locks
      day 1 06:15  2 locks  bo locks
      day 1 06:30  2 locks  permit seal opens
      day 1 06:30  2 locks  permit motor opens
      Still locked by ann, bo.

    drain (3 holes)
      day 1 06:10  1 lock  ann locks
      day 1 09:00  1 lock  permit seal is extended to it
      day 1 09:30  FAILED  bo can't sign on to seal (line 11)
      Still locked by ann.

    permit seal
      day 1 06:30  0 workers  ann opens
      day 1 09:00  0 workers  bo extends it to drain
      day 1 09:30  FAILED     bo can't sign on to seal (line 11)

    permit motor
      day 1 06:30  0 workers  ann opens
      day 1 09:30  1 worker   bo signs on
      Still in use by bo.

    Permits still open: seal, motor

    1 of 10 steps would have failed:
      line 11, day 1 09:30, crew fitters: bo can't sign on to seal: they have no lock on drain

    """
  expect_flagged(input, stdout)
}

test "only a worker on shift extends a permit, and only an open one" with scenarios {
  input = """
    point breaker holes 2
    point drain holes 2
    permit seal covers breaker
    crew fitters
      06:00 shift ann, bo
      06:10 ann locks breaker drain
      06:20 ann extends seal to drain breaker
      06:30 ann opens seal
      08:00 shift ann
      09:00 bo extends seal to drain
      09:10 ann unlocks drain
    """
  stdout = """
    breaker (2 holes)
      day 1 06:10  1 lock  ann locks
      day 1 06:20  FAILED  ann can't extend seal to breaker (line 7)
      day 1 06:30  1 lock  permit seal opens
      Still locked by ann.

    drain (2 holes)
      day 1 06:10  1 lock   ann locks
      day 1 06:20  FAILED   ann can't extend seal to drain (line 7)
      day 1 09:00  FAILED   bo can't extend seal to drain (line 10)
      day 1 09:10  0 locks  ann unlocks

    Permits still open: seal

    3 of 10 steps would have failed:
      line 7, day 1 06:20, crew fitters: ann can't extend seal to drain: it isn't open
      line 7, day 1 06:20, crew fitters: ann can't extend seal to breaker: it isn't open
      line 10, day 1 09:00, crew fitters: bo can't extend seal to drain: bo isn't on shift

    """
  expect_flagged(input, stdout)
}

test "each point of an `extends` line is a step, refused if the permit covers it" with scenarios {
  input = """
    point breaker holes 2
    point drain holes 2
    point vent holes 2
    permit seal covers breaker
    crew fitters
      06:00 shift ann
      06:10 ann locks breaker drain vent
      06:30 ann opens seal
      06:35 ann signs on seal
      09:00 ann extends seal to drain breaker vent drain
    """
  stdout = """
    breaker (2 holes)
      day 1 06:10  1 lock  ann locks
      day 1 06:30  1 lock  permit seal opens
      day 1 09:00  FAILED  ann can't extend seal to breaker (line 10)
      Still locked by ann.

    drain (2 holes)
      day 1 06:10  1 lock  ann locks
      day 1 09:00  1 lock  permit seal is extended to it
      day 1 09:00  FAILED  ann can't extend seal to drain (line 10)
      Still locked by ann.

    vent (2 holes)
      day 1 06:10  1 lock  ann locks
      day 1 09:00  1 lock  permit seal is extended to it
      Still locked by ann.

    permit seal
      day 1 06:30  0 workers  ann opens
      day 1 06:35  1 worker   ann signs on
      day 1 09:00  1 worker   ann extends it to drain
      day 1 09:00  FAILED     ann can't extend seal to breaker (line 10)
      day 1 09:00  1 worker   ann extends it to vent
      day 1 09:00  FAILED     ann can't extend seal to drain (line 10)
      Still in use by ann.

    Permits still open: seal

    2 of 10 steps would have failed:
      line 10, day 1 09:00, crew fitters: ann can't extend seal to breaker: it already covers breaker
      line 10, day 1 09:00, crew fitters: ann can't extend seal to drain: it already covers drain

    """
  expect_flagged(input, stdout)
}

test "an extension is refused if anyone could then work on a point that isn't safe" with scenarios {
  input = """
    point breaker holes 2
    point drain holes 3
    permit seal covers breaker
    crew fitters
      06:00 shift bo, ann, cy
      06:10 bo locks breaker
      06:10 ann locks breaker
      06:30 ann opens seal
      06:35 bo signs on seal
      06:35 ann signs on seal
      09:00 ann extends seal to drain
      09:05 cy locks drain
      09:10 ann extends seal to drain
      09:15 ann locks drain
      09:20 ann extends seal to drain
    """
  stdout = """
    breaker (2 holes)
      day 1 06:10  1 lock   bo locks
      day 1 06:10  2 locks  ann locks
      day 1 06:30  2 locks  permit seal opens
      Still locked by ann, bo.

    drain (3 holes)
      day 1 09:00  FAILED   ann can't extend seal to drain (line 11)
      day 1 09:05  1 lock   cy locks
      day 1 09:10  FAILED   ann can't extend seal to drain (line 13)
      day 1 09:15  2 locks  ann locks
      day 1 09:20  FAILED   ann can't extend seal to drain (line 15)
      Still locked by ann, cy.

    permit seal
      day 1 06:30  0 workers  ann opens
      day 1 06:35  1 worker   bo signs on
      day 1 06:35  2 workers  ann signs on
      day 1 09:00  FAILED     ann can't extend seal to drain (line 11)
      day 1 09:10  FAILED     ann can't extend seal to drain (line 13)
      day 1 09:20  FAILED     ann can't extend seal to drain (line 15)
      Still in use by ann, bo.

    Permits still open: seal

    3 of 13 steps would have failed:
      line 11, day 1 09:00, crew fitters: ann can't extend seal to drain: there's no lock on drain
      line 13, day 1 09:10, crew fitters: ann can't extend seal to drain: ann, bo are signed on and have no lock on drain
      line 15, day 1 09:20, crew fitters: ann can't extend seal to drain: bo is signed on and has no lock on drain

    """
  expect_flagged(input, stdout)
}

test "a refused extension names those who lack a lock in sorted order, whoever extends"
    with scenarios {
  input = """
    point breaker holes 2
    point drain holes 3
    permit seal covers breaker
    crew fitters
      06:00 shift zoe, bo, cy
      06:10 zoe locks breaker
      06:10 bo locks breaker
      06:30 cy opens seal
      06:35 zoe signs on seal
      06:35 bo signs on seal
      09:00 cy extends seal to drain
      09:05 cy locks drain
      09:10 cy extends seal to drain
      09:15 bo locks drain
      09:20 cy extends seal to drain
    """
  stdout = """
    breaker (2 holes)
      day 1 06:10  1 lock   zoe locks
      day 1 06:10  2 locks  bo locks
      day 1 06:30  2 locks  permit seal opens
      Still locked by bo, zoe.

    drain (3 holes)
      day 1 09:00  FAILED   cy can't extend seal to drain (line 11)
      day 1 09:05  1 lock   cy locks
      day 1 09:10  FAILED   cy can't extend seal to drain (line 13)
      day 1 09:15  2 locks  bo locks
      day 1 09:20  FAILED   cy can't extend seal to drain (line 15)
      Still locked by bo, cy.

    permit seal
      day 1 06:30  0 workers  cy opens
      day 1 06:35  1 worker   zoe signs on
      day 1 06:35  2 workers  bo signs on
      day 1 09:00  FAILED     cy can't extend seal to drain (line 11)
      day 1 09:10  FAILED     cy can't extend seal to drain (line 13)
      day 1 09:20  FAILED     cy can't extend seal to drain (line 15)
      Still in use by bo, zoe.

    Permits still open: seal

    3 of 13 steps would have failed:
      line 11, day 1 09:00, crew fitters: cy can't extend seal to drain: there's no lock on drain
      line 13, day 1 09:10, crew fitters: cy can't extend seal to drain: bo, zoe are signed on and have no lock on drain
      line 15, day 1 09:20, crew fitters: cy can't extend seal to drain: zoe is signed on and has no lock on drain

    """
  expect_flagged(input, stdout)
}
