# A plugin opens a request, validates it, and then finishes or abandons it exactly once.
# Validating can fail, and a request that was rejected can only be abandoned.

state      ends  open    validate!           amount     finish    abandon
new        -     opened  -                   -          -         -
opened     no    -       validated/rejected  opened     -         abandoned
validated  no    -       -                   validated  finished  abandoned
rejected   no    -       -                   rejected   -         abandoned
finished   yes   -       -                   -          -         -
abandoned  yes   -       -                   -          -         -
