/* The payment service's older module for amounts on receipts. Amounts are in paise. */
#ifndef AMTWORDS_H
#define AMTWORDS_H

#include <stddef.h>
#include <stdint.h>

/* A buffer of this size holds the wording of any amount. */
#define AMT_WORDS_MAX 320

struct amt_parts {
  int64_t rupees;
  int paise;
};

/* Splits rupees from paise. Returns 0, or -1 if the amount is negative. */
int amt_split(int64_t amount, struct amt_parts *parts);

/* Writes "Rupees ... and ... Paise Only" into buf, with a terminating zero.
 * Returns 0, or -1 if the amount is negative or buf is too small. */
int amt_words(int64_t amount, char *buf, size_t size);

#endif
