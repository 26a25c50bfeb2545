// Signing on to and off permits, and the sheets that show it.
import server/scenarios
import /src/main { expect_flagged, expect_pass }

test "a sheet follows the histories, for each permit that a `signs` line names" with scenarios {
  input = """
    point breaker holes 4
    point valve holes 3
    permit seal covers breaker valve
    permit spare covers valve
    crew operations
      05:30 shift olga
      05:40 olga locks breaker valve
      06:30 olga opens seal spare
      23:00 olga closes seal spare
      23:10 olga unlocks breaker valve
      23:30 shift ends
    crew fitters
      06:00 shift ann
      06:10 ann locks breaker valve
      06:35 ann signs on seal
      18:00 shift cy for ann
      22:00 cy signs off seal
      22:10 cy unlocks breaker valve
      22:30 shift ends
    """
  stdout = """
    breaker (4 holes)
      day 1 05:40  1 lock   olga locks
      day 1 06:10  2 locks  ann locks
      day 1 06:30  2 locks  permit seal opens
      day 1 18:00  3 locks  cy locks, taking over from ann
      day 1 18:00  2 locks  ann unlocks, handing over to cy
      day 1 22:10  1 lock   cy unlocks
      day 1 23:00  1 lock   permit seal closes
      day 1 23:10  0 locks  olga unlocks

    valve (3 holes)
      day 1 05:40  1 lock   olga locks
      day 1 06:10  2 locks  ann locks
      day 1 06:30  2 locks  permit seal opens
      day 1 06:30  2 locks  permit spare opens
      day 1 18:00  3 locks  cy locks, taking over from ann
      day 1 18:00  2 locks  ann unlocks, handing over to cy
      day 1 22:10  1 lock   cy unlocks
      day 1 23:00  1 lock   permit seal closes
      day 1 23:00  1 lock   permit spare closes
      day 1 23:10  0 locks  olga unlocks

    permit seal
      day 1 06:30  0 workers  olga opens
      day 1 06:35  1 worker   ann signs on
      day 1 18:00  2 workers  cy signs on, taking over from ann
      day 1 18:00  1 worker   ann signs off, handing over to cy
      day 1 22:00  0 workers  cy signs off
      day 1 23:00  0 workers  olga closes

    No step failed, out of 20.

    """
  expect_pass(input, stdout)
}

test "a refused sign-on gives its first reason, and shows at the points that lack a lock"
    with scenarios {
  input = """
    point breaker holes 3
    point valve holes 3
    point drain holes 3
    permit seal covers drain valve breaker
    crew fitters
      06:00 shift ann, bo, cy
      06:01 shift ann, bo
      06:05 bo signs on seal
      06:10 ann locks breaker valve drain
      06:20 bo locks valve
      06:30 bo opens seal
      06:35 bo signs on seal
      06:40 ann signs on seal seal
      06:45 cy signs on seal
      07:00 bo signs off seal
    """
  stdout = """
    breaker (3 holes)
      day 1 06:10  1 lock  ann locks
      day 1 06:30  1 lock  permit seal opens
      day 1 06:35  FAILED  bo can't sign on to seal (line 12)
      Still locked by ann.

    valve (3 holes)
      day 1 06:10  1 lock   ann locks
      day 1 06:20  2 locks  bo locks
      day 1 06:30  2 locks  permit seal opens
      Still locked by ann, bo.

    drain (3 holes)
      day 1 06:10  1 lock  ann locks
      day 1 06:30  1 lock  permit seal opens
      day 1 06:35  FAILED  bo can't sign on to seal (line 12)
      Still locked by ann.

    permit seal
      day 1 06:05  FAILED     bo can't sign on to seal (line 8)
      day 1 06:30  0 workers  bo opens
      day 1 06:35  FAILED     bo can't sign on to seal (line 12)
      day 1 06:40  1 worker   ann signs on
      day 1 06:40  FAILED     ann can't sign on to seal (line 13)
      day 1 06:45  FAILED     cy can't sign on to seal (line 14)
      day 1 07:00  FAILED     bo can't sign off seal (line 15)
      Still in use by ann.

    Permits still open: seal

    5 of 15 steps would have failed:
      line 8, day 1 06:05, crew fitters: bo can't sign on to seal: it isn't open
      line 12, day 1 06:35, crew fitters: bo can't sign on to seal: they have no lock on drain, breaker
      line 13, day 1 06:40, crew fitters: ann can't sign on to seal: they're already signed on
      line 14, day 1 06:45, crew fitters: cy can't sign on to seal: cy isn't on shift
      line 15, day 1 07:00, crew fitters: bo can't sign off seal: they aren't signed on

    """
  expect_flagged(input, stdout)
}

test "nobody unlocks or closes a permit that's in use" with scenarios {
  input = """
    point breaker holes 3
    point valve holes 3
    permit motor covers breaker
    permit seal covers breaker valve
    crew fitters
      06:00 shift zoe
      06:10 zoe locks breaker valve
      06:20 zoe opens seal motor
      06:30 zoe signs on seal motor
      07:00 zoe unlocks breaker valve
      09:00 zoe closes motor
      15:00 shift ends
    crew electricians
      08:00 shift eve
      08:10 eve locks breaker
      08:20 eve signs on motor
      10:00 eve signs off motor
      10:10 eve closes motor
      10:20 eve unlocks breaker
    """
  stdout = """
    breaker (3 holes)
      day 1 06:10  1 lock   zoe locks
      day 1 06:20  1 lock   permit seal opens
      day 1 06:20  1 lock   permit motor opens
      day 1 07:00  FAILED   zoe can't unlock breaker (line 10)
      day 1 08:10  2 locks  eve locks
      day 1 10:20  1 lock   eve unlocks
      day 1 15:00  FAILED   zoe can't go off shift (line 12)
      Still locked by zoe.

    valve (3 holes)
      day 1 06:10  1 lock  zoe locks
      day 1 06:20  1 lock  permit seal opens
      day 1 07:00  FAILED  zoe can't unlock valve (line 10)
      day 1 15:00  FAILED  zoe can't go off shift (line 12)
      Still locked by zoe.

    permit motor
      day 1 06:20  0 workers  zoe opens
      day 1 06:30  1 worker   zoe signs on
      day 1 08:20  2 workers  eve signs on
      day 1 09:00  FAILED     zoe can't close motor (line 11)
      day 1 10:00  1 worker   eve signs off
      day 1 10:10  FAILED     eve can't close motor (line 18)
      Still in use by zoe.

    permit seal
      day 1 06:20  0 workers  zoe opens
      day 1 06:30  1 worker   zoe signs on
      Still in use by zoe.

    Permits still open: motor, seal

    5 of 17 steps would have failed:
      line 10, day 1 07:00, crew fitters: zoe can't unlock breaker: they're signed on to motor
      line 10, day 1 07:00, crew fitters: zoe can't unlock valve: they're signed on to seal
      line 11, day 1 09:00, crew fitters: zoe can't close motor: it's still in use by eve, zoe
      line 18, day 1 10:10, crew electricians: eve can't close motor: it's still in use by zoe
      line 12, day 1 15:00, crew fitters: zoe can't go off shift: they still have a lock on breaker, valve

    """
  expect_flagged(input, stdout)
}

test "after a refused handover, the outgoing worker is still signed on" with scenarios {
  input = """
    point breaker holes 4
    point valve holes 2
    permit motor covers breaker
    permit seal covers valve
    crew fitters
      06:00 shift ann
      06:10 ann locks breaker valve
      06:20 ann opens motor seal
      06:30 ann signs on motor seal
      18:00 shift cy for ann
      19:00 cy signs off motor
      20:00 shift di for ann, cy
    crew operations
      07:00 shift olga
      07:10 olga locks valve
      19:30 olga unlocks valve
    """
  stdout = """
    breaker (4 holes)
      day 1 06:10  1 lock   ann locks
      day 1 06:20  1 lock   permit motor opens
      day 1 20:00  2 locks  di locks, taking over from ann
      day 1 20:00  1 lock   ann unlocks, handing over to di
      Still locked by di.

    valve (2 holes)
      day 1 06:10  1 lock   ann locks
      day 1 06:20  1 lock   permit seal opens
      day 1 07:10  2 locks  olga locks
      day 1 18:00  FAILED   ann can't hand over to cy (line 10)
      day 1 19:30  1 lock   olga unlocks
      day 1 20:00  2 locks  di locks, taking over from ann
      day 1 20:00  1 lock   ann unlocks, handing over to di
      Still locked by di.

    permit motor
      day 1 06:20  0 workers  ann opens
      day 1 06:30  1 worker   ann signs on
      day 1 19:00  FAILED     cy can't sign off motor (line 11)
      day 1 20:00  2 workers  di signs on, taking over from ann
      day 1 20:00  1 worker   ann signs off, handing over to di
      Still in use by di.

    permit seal
      day 1 06:20  0 workers  ann opens
      day 1 06:30  1 worker   ann signs on
      day 1 20:00  2 workers  di signs on, taking over from ann
      day 1 20:00  1 worker   ann signs off, handing over to di
      Still in use by di.

    Permits still open: motor, seal

    2 of 15 steps would have failed:
      line 10, day 1 18:00, crew fitters: ann can't hand over to cy: there's no free hole on valve
      line 11, day 1 19:00, crew fitters: cy can't sign off motor: they aren't signed on

    """
  expect_flagged(input, stdout)
}

test "a replacement for two workers signs on to their permit once" with scenarios {
  input = """
    point breaker holes 3
    point valve holes 3
    permit motor covers breaker
    permit seal covers breaker valve
    crew fitters
      06:00 shift ann, bo
      06:10 ann locks breaker
      06:15 bo locks breaker valve
      06:20 ann opens motor seal
      06:30 ann signs on motor
      06:35 bo signs on motor seal
      18:00 shift cy for ann, cy for bo
      20:00 cy signs off seal
      20:10 cy closes seal
      20:20 cy unlocks valve
    """
  stdout = """
    breaker (3 holes)
      day 1 06:10  1 lock   ann locks
      day 1 06:15  2 locks  bo locks
      day 1 06:20  2 locks  permit motor opens
      day 1 06:20  2 locks  permit seal opens
      day 1 18:00  3 locks  cy locks, taking over from ann
      day 1 18:00  2 locks  ann unlocks, handing over to cy
      day 1 18:00  1 lock   bo unlocks, handing over to cy
      day 1 20:10  1 lock   permit seal closes
      Still locked by cy.

    valve (3 holes)
      day 1 06:15  1 lock   bo locks
      day 1 06:20  1 lock   permit seal opens
      day 1 18:00  2 locks  cy locks, taking over from bo
      day 1 18:00  1 lock   bo unlocks, handing over to cy
      day 1 20:10  1 lock   permit seal closes
      day 1 20:20  0 locks  cy unlocks

    permit motor
      day 1 06:20  0 workers  ann opens
      day 1 06:30  1 worker   ann signs on
      day 1 06:35  2 workers  bo signs on
      day 1 18:00  3 workers  cy signs on, taking over from ann
      day 1 18:00  2 workers  ann signs off, handing over to cy
      day 1 18:00  1 worker   bo signs off, handing over to cy
      Still in use by cy.

    permit seal
      day 1 06:20  0 workers  ann opens
      day 1 06:35  1 worker   bo signs on
      day 1 18:00  2 workers  cy signs on, taking over from bo
      day 1 18:00  1 worker   bo signs off, handing over to cy
      day 1 20:00  0 workers  cy signs off
      day 1 20:10  0 workers  cy closes

    Permits still open: motor

    No step failed, out of 16.

    """
  expect_pass(input, stdout)
}
