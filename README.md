# Lab Session Sticking Points

An HTTP service that groups students' automated check results during a programming lab. See SPEC.md.
