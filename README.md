# Page Captures and Reshoots

An HTTP service on Postgres that combines photography sessions into one ordered book.
