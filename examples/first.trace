pages 100      # The machine has 100 pages.
read 12 3      # It reads word 3 of page 12.
write 90 0 -7  # It writes -7 to word 0 of page 90.
compute 20     # It runs for 20 ticks without using its memory.
read 90 0      # It reads back what it wrote.
