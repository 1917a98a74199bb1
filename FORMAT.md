# The drive's format
The format is invented, and no real operating system mounts it. A sector has 512 bytes, and a cluster
has two sectors. Numbers are unsigned, 32 bits wide and little-endian.

A drive has a header, a table, a directory and data, in that order. Whatever isn't described here
reads as zeros until the host writes it.

## The header
Sector 0 says where the other parts are. Each part ends where the next begins.

| Byte | Field |
|-|-|
| 0 | The eight letters `PRETEND1` |
| 8 | How many sectors the drive has |
| 12 | The table's first sector |
| 16 | The directory's first sector |
| 20 | The data's first sector |
| 24 | How many clusters there are |

Clusters are numbered from 1, so cluster `c` begins `2 * (c - 1)` sectors into the data.

## The table
The table has a number for each cluster, called its link. Cluster `c`'s is `4 * c` bytes in. A file's
clusters form a chain, which is just long enough for its size.

| Link | Meaning |
|-|-|
| 0 | The cluster is free |
| `0xffffffff` | It's the last of its file |
| `0xfffffffe` | It's reserved, or there's no such cluster |
| Any other | The file's next cluster |

A new connection shows only as many free clusters as the drive has memory for, and at least as many
unused entries. The readings come after those, and all the other clusters are reserved.

## The directory
There's one directory, with no folders. Each entry has 64 bytes, and unused ones can be anywhere.

| Byte | Field |
|-|-|
| 0 | The name, padded to 44 bytes with zeros. It's UTF-8, with no `/`, `\` or ASCII control character |
| 44 | One byte: 1 for a file, or 2 for a read-only file. With any other value, the entry is unused |
| 45 | Three bytes that the host may use as it likes |
| 48 | The file's first cluster, or 0 if it's empty |
| 52 | The file's size in bytes |
| 56 | The checksum of those bytes, which is their 64-bit XXH64 hash with a seed of 0 |

No two files may have the same name. Capital and small letters count as different.

## The readings
Each measurement is a read-only file of one cluster. The first is `reading-0000000001.csv`.

    sample,taken_at,L*,a*,b*
    1042,2027-01-07T09:30:00Z,52.31,-12.40,8.05

## Recipes
A recipe is a file that isn't empty, and whose name ends in `.rcp`, in small or capital letters. It's
delivered when all of these hold:

- Its name is valid, and no other entry has it.
- Its chain has just enough clusters for its size, they all exist, and the last is marked as last.
- The host has written every sector that holds part of it, during this connection.
- Those bytes have the checksum that its entry gives.

If the meter puts it off, it's offered again whenever those still hold. Once it's taken or rejected,
it isn't delivered again while its entry stays in use with the same name, size and checksum. So a
host may mark it as read-only, change its three spare bytes or move its data.
