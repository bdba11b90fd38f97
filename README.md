# Hardy Midnight Callers

Turns a log of calls into a seed packet poster.
