// cgo compiles only the C files that are beside the package.
#include "lib/codesets_rt.c"
#include "lib/codesets_try.c"
