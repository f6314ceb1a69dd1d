// The laws about the harm that must never come to a user, by subject. This is where Stet looks
// for a library's laws, so give each module in laws/ a line here.

import ./laws/causes
import ./laws/dead_exclusions
import ./laws/exclusions
import ./laws/kept_codes
import ./laws/warnings
