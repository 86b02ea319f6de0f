// What the C tests share: checks that end the run, a hash, and an allocator that counts.

#pragma once

#include "blueprint.h"

#include <stdio.h>
#include <stdlib.h>
#include <string.h>

#define CHECK(condition)                                                      \
  do {                                                                        \
    if (!(condition)) {                                                       \
      fprintf(stderr, "%s:%d: failed: %s\n", __FILE__, __LINE__, #condition); \
      exit(1);                                                                \
    }                                                                         \
  } while (0)

static inline uint32_t scramble(uint32_t a, uint32_t b) {
  uint64_t bits = ((uint64_t)a << 32 | b) * 0x9e3779b97f4a7c15;
  return (bits ^ bits >> 29) * 0xbf58476d1ce4e5b9 >> 32;
}

static inline blueprint_Bytes bytes_of(blueprint_Text text) {
  return (blueprint_Bytes){(const uint8_t *)text.data, text.size};
}

static inline void check_same(const blueprint_Building *a, const blueprint_Building *b) {
  CHECK(a->width == b->width && a->height == b->height);
  CHECK(a->cells.size == b->cells.size && a->wires.size == b->wires.size);
  for (size_t i = 0; i < a->cells.size; i++) {
    blueprint_PartOrNone x = a->cells.data[i], y = b->cells.data[i];
    CHECK(x.is_some == y.is_some);
    CHECK(!x.is_some || (x.value.kind == y.value.kind && x.value.facing == y.value.facing));
  }

  for (size_t i = 0; i < a->wires.size; i++) {
    CHECK(memcmp(&a->wires.data[i], &b->wires.data[i], sizeof(blueprint_Wire)) == 0);
  }
}

// How many bytes the library holds, and the most that it has held.
static size_t bytes_held, peak_bytes;

// This comes before each block.
typedef union {
  size_t size;
  max_align_t alignment;
} BlockHeader;

static void *counted_allocate(size_t size) {
  BlockHeader *header = calloc(1, sizeof *header + size);
  CHECK(header);
  header->size = size;
  bytes_held += size;
  if (bytes_held > peak_bytes) peak_bytes = bytes_held;
  return header + 1;
}

static void counted_release(void *block) {
  if (!block) return;
  BlockHeader *header = (BlockHeader *)block - 1;
  bytes_held -= header->size;
  free(header);
}

// It always moves the block, so the peak is that of the least helpful realloc.
static void *counted_resize(void *block, size_t size) {
  void *moved = counted_allocate(size);
  if (!block) return moved;
  size_t old_size = ((BlockHeader *)block - 1)->size;
  memcpy(moved, block, old_size < size ? old_size : size);
  counted_release(block);
  return moved;
}

static const blueprint_Allocator counting_allocator = {
    .allocate = counted_allocate,
    .allocate_zeros = counted_allocate,
    .resize = counted_resize,
    .release = counted_release,
};
