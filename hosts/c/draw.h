// Draws the settings of a stream, in a way that a seed repeats.
#ifndef DRAW_H
#define DRAW_H
#include <stddef.h>
#include <stdint.h>

static inline int64_t pick(uint64_t *random, const int64_t *choices, size_t count) {
  *random = *random * 6364136223846793005u + 1442695040888963407u;
  return choices[(*random >> 33) % count];
}

// Returns one of its arguments, using the caller's variable `random`.
#define PICK(...) pick(&random, (int64_t[]){__VA_ARGS__}, sizeof (int64_t[]){__VA_ARGS__} / sizeof (int64_t))

#endif
