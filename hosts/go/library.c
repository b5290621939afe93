#include "lib/copperline_rt.c"
#include "lib/copperline_try.c"
