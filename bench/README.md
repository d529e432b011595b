# Measurements
bench/browse.stet has 48 catalogs with a million titles of text in all. Each round jumps to a page of 40, puts the focus in it and moves it 20 times, turns 5 pages, asks for a title's position, and switches a catalog. On one core of a busy x86-64 server, where times vary by 20% or more:

| Catalogs | A round | Memory while browsing | Peak, as the titles are made up |
|-|-:|-:|-:|
| `List<Text>` | 110 µs | 66 MB | 78 MB |
| `Titles` | 80 µs | 39 MB | 53 MB |

Nearly all of that memory is the titles themselves. bench/main.stet times single calls, on Lists of shorter titles:

| Call | Time |
|-|-:|
| Jump to a random page | 27 µs |
| The page after a random one | 12 µs |
| A title's position | 11 µs |
| Move the focus by one, back and forth | 15 ns |

A program that jumps around 64 computed catalogs, with 2^56 titles in all, peaks at under 1 MB.

In bench/ties.stet, keeping ties together adds about 7% to turning a page of 40. bench/refresh.stet shows that a refresh in memory takes about as long as `Grid.new`.

Each landmark takes 4 bytes for each catalog, and 16 more. For the load above that's 210 KB, and finding them takes 10 to 25 ms.
