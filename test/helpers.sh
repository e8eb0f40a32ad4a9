# What the scripts in this folder share. It has no #! line, so it isn't run as a test.

# Fails unless the report in the file `out` has each row on standard input, whatever its spacing.
expect_rows() {
  tr -s ' ' < out > rows
  while read -r row; do
    grep -qxF "$row" rows || { echo "the report lacks: $row" >&2; exit 1; }
  done
}

# Prints an exam with a dozen rates, a section for each pool, and a free section over them all. It
# takes these settings, each as NAME=VALUE:
#   pools, size  how many pools there are, and how many questions are in each
#   marks        what each question carries
#   own, free    the fields of each pool's own section, and of the free one
#   place        how many sections come before the free one
#   group        any fields of the only group
pools_exam() {
  awk 'END {
    print "topics: t\nrates: taught 80%; untaught 10%\ngroup All: " group "\nplan Free: pass 70%"
    for (q = 0; q < pools * size; q++)
      printf "question %d: marks %d; pool u%d; taught %d%%\n", q, marks, q / size, 95 - q % 12 * 5
    for (pool = 0; pool <= pools; pool++) {
      if (pool == place) print "section: marks " marks "; " free
      if (pool < pools) print "section: marks " marks "; from u" pool "; " own
    }
  }' "$@" /dev/null
}
