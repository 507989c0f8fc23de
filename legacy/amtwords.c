#include "amtwords.h"

#include <string.h>

static const char *const SMALL[] = {
  "Zero", "One", "Two", "Three", "Four", "Five", "Six", "Seven", "Eight", "Nine", "Ten", "Eleven",
  "Twelve", "Thirteen", "Fourteen", "Fifteen", "Sixteen", "Seventeen", "Eighteen", "Nineteen",
};

static const char *const TENS[] = {
  "", "", "Twenty", "Thirty", "Forty", "Fifty", "Sixty", "Seventy", "Eighty", "Ninety",
};

static const struct {
  int64_t size;
  const char *name;
} GROUPS[] = {{10000000, "Crore"}, {100000, "Lakh"}, {1000, "Thousand"}, {100, "Hundred"}};

struct line {
  char *buf;
  size_t size;
  size_t used;
  int overflowed;
};

static void put_word(struct line *line, const char *word) {
  size_t length = strlen(word);
  size_t gap = line->used > 0 ? 1 : 0;

  if (gap + length >= line->size - line->used) {
    line->overflowed = 1;
    return;
  }
  if (gap) line->buf[line->used++] = ' ';
  memcpy(line->buf + line->used, word, length + 1);
  line->used += length;
}

static void put_number(struct line *line, int64_t number) {
  size_t i;

  for (i = 0; i < sizeof GROUPS / sizeof GROUPS[0]; i++) {
    if (number < GROUPS[i].size) continue;
    put_number(line, number / GROUPS[i].size);
    put_word(line, GROUPS[i].name);
    number %= GROUPS[i].size;
    if (number == 0) return;
  }
  if (number >= 20) {
    put_word(line, TENS[number / 10]);
    number %= 10;
    if (number == 0) return;
  }
  put_word(line, SMALL[number]);
}

int amt_split(int64_t amount, struct amt_parts *parts) {
  if (amount < 0) return -1;
  parts->rupees = amount / 100;
  parts->paise = (int)(amount % 100);
  return 0;
}

int amt_words(int64_t amount, char *buf, size_t size) {
  struct line line = {buf, size, 0, 0};
  struct amt_parts parts;

  if (amt_split(amount, &parts) != 0) return -1;
  put_word(&line, "Rupees");
  put_number(&line, parts.rupees);
  if (parts.paise > 0) {
    put_word(&line, "and");
    put_number(&line, parts.paise);
    put_word(&line, "Paise");
  }
  put_word(&line, "Only");
  return line.overflowed ? -1 : 0;
}
