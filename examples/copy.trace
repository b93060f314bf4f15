# Reads every third page from 600, and writes a page from 200 on for each.
pages 1000
read 600 0
write 200 0 0
compute 2
read 603 0
write 201 0 1
compute 2
read 606 0
write 202 0 2
compute 2
read 609 0
write 203 0 3
compute 2
read 612 0
write 204 0 4
compute 2
read 615 0
write 205 0 5
compute 2
read 618 0
write 206 0 6
compute 2
read 621 0
write 207 0 7
compute 2
read 624 0
write 208 0 8
compute 2
read 627 0
write 209 0 9
compute 2
read 630 0
write 210 0 10
compute 2
read 633 0
write 211 0 11
compute 2
read 636 0
write 212 0 12
compute 2
read 639 0
write 213 0 13
compute 2
read 642 0
write 214 0 14
compute 2
read 645 0
write 215 0 15
compute 2
read 648 0
write 216 0 16
compute 2
read 651 0
write 217 0 17
compute 2
read 654 0
write 218 0 18
compute 2
read 657 0
write 219 0 19
compute 2
read 219 0
