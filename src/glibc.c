// The C side of glibc.stet.
// cc: -D_GNU_SOURCE
#include <string.h>
#include "stet.h"

static int64_t glibc_strverscmp(Text left, Text right) {
  return strverscmp(left.data, right.data);
}
