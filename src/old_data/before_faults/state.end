
773406185 13968 14 2 4823
