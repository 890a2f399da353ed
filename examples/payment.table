# A longer protocol: a request is validated, screened, authorized and captured before it's finished.

state      ends open   validate!          screen!  authorize!          hold release    capture! amount     annotate!  finish   abandon
new        -    opened -                  -        -                   -    -          -        -          -          -        -
opened     no   -      validated/rejected -        -                   -    -          -        opened     opened     -        abandoned
validated  no   -      -                  screened -                   -    -          -        validated  validated  -        abandoned
rejected   no   -      -                  -        -                   -    -          -        rejected   rejected   -        abandoned
screened   no   -      -                  -        authorized/declined -    -          -        screened   screened   -        abandoned
authorized no   -      -                  -        -                   held -          captured authorized authorized -        voided
declined   no   -      -                  -        -                   -    -          -        declined   declined   -        abandoned
held       no   -      -                  -        -                   -    authorized -        held       held       -        voided
captured   no   -      -                  -        -                   -    -          -        captured   captured   finished refunded
finished   yes  -      -                  -        -                   -    -          -        -          -          -        -
abandoned  yes  -      -                  -        -                   -    -          -        -          -          -        -
voided     yes  -      -                  -        -                   -    -          -        -          -          -        -
refunded   yes  -      -                  -        -                   -    -          -        -          -          -        -
