leak at pay:14: the handle from pay:11 is left validated
  pay:11  h0 = open()                 now opened
  pay:12  validate(h0) catch invalid  now validated
  pay:13  n0 = amount(h0)             still validated
  pay:14  charge(n0)                  error exit <- never used again

use after closing at refund:25: `amount` is called on the handle from refund:22, which became finished at refund:24
  refund:22  h0 = open()                  now opened
  refund:23  h1 = h0                      copied
  refund:24  settle(h0, n0) catch failed  calls
  settle:32  validate(h0) catch undo      now validated
  settle:34  finish(h0)                   now finished
  settle:35  return                       returns
  refund:24  settle(h0, n0) catch failed  now finished
  refund:25  n1 = amount(h1)              <- here

double finish at refund:28: `abandon` is called on the handle from refund:22, which became abandoned at refund:24
  refund:22  h0 = open()                  now opened
  refund:23  h1 = h0                      copied
  refund:24  settle(h0, n0) catch failed  calls
  settle:32  validate(h0) catch undo      fails, and is caught; now rejected
  settle:37  abandon(h0)                  now abandoned
  settle:38  fail                         error exit
  refund:24  settle(h0, n0) catch failed  fails, and is caught; now abandoned
  refund:28  abandon(h1)                  <- here

unchecked at defer:42: the handle from defer:41 is stored in memory
  defer:41  h0 = open()   now opened
  defer:42  store n0, h0  <- here

failed: 3 violations, 1 unchecked
