Nothing here is stamped.
