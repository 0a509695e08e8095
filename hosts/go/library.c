// cgo only compiles the C files beside the Go ones, so this brings in the library's.
#include "lib/churn_rt.c"
#include "lib/churn_try.c"
