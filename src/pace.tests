test default_for {
  32, 16, 100_000               => 16
  32, 16, 3332                  => 16
  32, 16, 3331                  => 15
  8192, 16, 100_000             => 2
  3, 4, 96                      => 2
  3, 4, 95                      => 1
  1, 4, 1                       => 1
  32_768, 16_384, 1_000_000_000 => 16
}

const largest = Layout { pages: 32_768, page_size: 1, journal: 16_384, gap_every: 1_000_000_000 }

expect wears_out_early(largest, 1_000_000_000)
