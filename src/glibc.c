// The C side of glibc.stet.
// cc: -D_GNU_SOURCE
#include <string.h>
#include "stet.h"

// A C string ends with a zero, which Bytes don't. Stet frees the copy when the call ends.
static const char *c_string(Bytes bytes) {
  char *copy = stet_allocate(bytes.size + 1);
  return bytes.size == 0 ? copy : memcpy(copy, bytes.data, bytes.size);
}

static int64_t glibc_strverscmp(Bytes left, Bytes right) {
  return strverscmp(c_string(left), c_string(right));
}
