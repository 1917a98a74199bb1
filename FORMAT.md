# The drive's format
The format is invented, and no real operating system mounts it. A sector has 512 bytes, and a cluster
has two sectors. Numbers are unsigned, 32 bits wide and little-endian.

A drive has a header, a table, a directory and data, in that order. Whatever isn't described here
reads as zeros until the host writes it.

## The header
Sector 0 says where the other parts are. Each part ends where the next begins.

| Byte | Field |
|-|-|
| 0 | The eight letters `PRETEND1` |
| 8 | How many sectors the drive has |
| 12 | The table's first sector |
| 16 | The directory's first sector |
| 20 | The data's first sector |
| 24 | How many clusters there are |

Clusters are numbered from 1, so cluster `c` begins `2 * (c - 1)` sectors into the data.

## The table
The table has a number for each cluster, called its link. Cluster `c`'s is `4 * c` bytes in. A file's
clusters form a chain, which is just long enough for its size.

| Link | Meaning |
|-|-|
| 0 | The cluster is free |
| `0xffffffff` | It's the last of its file |
| `0xfffffffe` | It's reserved, or there's no such cluster |
| Any other | The file's next cluster |

A new connection shows only as many free clusters as the drive has memory for, and at least as many
unused entries. The single files come after those, then the sheets, and all the other clusters are
reserved.

## The directory
There's one directory, with no folders. Each entry has 64 bytes, and unused ones can be anywhere.

| Byte | Field |
|-|-|
| 0 | The name, padded to 44 bytes with zeros. It's UTF-8, with no `/`, `\` or ASCII control character |
| 44 | One byte: 1 for a file, or 2 for a read-only file. With any other value, the entry is unused |
| 45 | Three bytes that the host may use as it likes |
| 48 | The file's first cluster, or 0 if it's empty |
| 52 | The file's size in bytes |
| 56 | The checksum of those bytes, which is their 64-bit XXH64 hash with a seed of 0 |

No two files may have the same name. Capital and small letters count as different.

## The readings
When it connects, the meter chooses whether the drive shows single files, sheets or both.

### Single files
Each measurement is a read-only file of one cluster. The first is `reading-0000000001.csv`.

    sample,taken_at,L*,a*,b*
    1042,2027-01-07T09:30:00Z,52.31,-12.40,8.05

### Sheets
A sheet is a read-only file with a heading, and then a row for each of up to 10,000 readings, in the
order of the meter's list. `sheet-000001.csv` has readings 1 to 10,000, `sheet-000002.csv` has the next
10,000, and the last has what remains. With no readings there's no sheet.

    reading,sample,taken_at,L*,a*,b*
             1,      1042,2027-01-07T09:30:00Z, 52.31, -12.40,   8.05
             2,         7,2027-01-07T09:29:00Z,100.00,  -0.05,   0.00

A row has the reading's number, with no leading zeros, and the five values as its single file gives
them. The six fields are padded on the left with spaces to 10, 10, 20, 6, 7 and 7 characters. Commas
separate them, and every line ends in one line feed.

So the heading has 33 bytes, a row has 66, and a full sheet has 660,033 in 645 clusters. Its entry and
its chain are like any other file's, and no other file shares its clusters.

## Recipes
A recipe is a file that isn't empty, and whose name ends in `.rcp`, in small or capital letters. It's
delivered when all of these hold:

- Its name is valid, and no other entry has it.
- It's no larger than the free space that a new connection shows. Its clusters may be anywhere.
- Its chain has just enough clusters for its size, they all exist, and the last is marked as last.
- The host has written every sector that holds part of it, during this connection.
- Those bytes have the checksum that its entry gives.

If the meter puts it off, it's offered again whenever those still hold. Once it's taken or rejected,
it isn't delivered again while its entry stays in use with the same name, size and checksum. So a
host may mark it as read-only, change its three spare bytes or move its data. None of those changes
a waiting recipe's turn either. README.md gives the order.
