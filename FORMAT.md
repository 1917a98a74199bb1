# The drive's format
The format is invented, and no real operating system mounts it. A sector has 512 bytes, and a cluster
has two sectors. Numbers are unsigned, 32 bits wide and little-endian.

A drive has a header, a table, a directory and data, in that order. Whatever isn't described here
reads as zeros until the host writes it.

## The header
Sector 0 says where the other parts are. Each part ends where the next begins.

| Byte | Field |
|-|-|
| 0 | The eight letters `PRETEND1` |
| 8 | How many sectors the drive has |
| 12 | The table's first sector |
| 16 | The directory's first sector |
| 20 | The data's first sector |
| 24 | How many clusters there are |

Clusters are numbered from 1, so cluster `c` begins `2 * (c - 1)` sectors into the data.
