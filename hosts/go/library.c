#include "built/pallets_rt.c"
#include "built/pallets_try.c"
