# notice_period

Computes the latest day on which a collection notice may go out, counting banking days before each
due date.
