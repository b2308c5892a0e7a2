# Writes each Stet example in a Markdown page to example_1.stet, example_2.stet and so on, in the
# folder that's given by `-v folder=DIR`.
/^```stet$/ { file = folder "/example_" ++count ".stet"; next }
/^```$/ { file = ""; next }
file { print > file }
