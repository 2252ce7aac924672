// The households without an account that wardens have to visit, in place of a mail.
