# Reads README.md, and writes each example to a .stet file in `folder`. Beside it goes a .expected
# file, with what the comments on its prints say.
/^```$/ { name = "" }
name { print >(name ".stet") }
name && sub(/.*Console\.print\(.*\)  +\/\/ /, "") { print >(name ".expected") }
/^```stet$/ {
  name = folder "/example" ++count
  print "must only panic explicitly\n" >(name ".stet")
}
