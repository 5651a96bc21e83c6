# Abreast

A terminal reader for revising translations. It aligns a document with its translations sentence by sentence, scrolls them together, and points out omitted passages, figures that differ and weak matches.

    stet build
    tmp/main samples/flood.en.txt samples/flood.de.txt samples/flood.fr.txt

Name the original first. The files are plain UTF-8 text, with or without wrapped lines, and are only read. The samples have mistakes in them: press `n` to visit each.

```
21 │ The pumps at Selby worked as         │ Les pompes de Selby ont fonctionné
   │ intended and moved 1,750 cubic       │ comme prévu et évacué 1,750 mètres
   │ metres of water a minute.            │ cubes d'eau par minute.
   │                                      │ ≠ has 1,75 where the original has
   │                                      │ 1 750
───────────────────────────────────────▼────────────────────────────────────────
fr ····································≠≠·········−−−−−−···········++ 3 findings
```

| Next | Previous | |
|-|-|-|
| `j`, ↓ | `k`, ↑ | passage |
| Space, PgDn | `b`, PgUp | page |
| `n` | `N` | finding of any kind |
| `f` | `F` | `≠` figures that differ |
| `o` | `O` | passage with no partner: `−` omitted or `+` added |
| `w` | `W` | `~` weak match |

`g` and `G` go to the start and the end, `?` shows the keys, and `q` quits.

## Languages and numbers
A file's language comes from a name such as `report.de.txt`, or from `--languages`. These are built in:

| Languages | Numbers |
|-|-|
| en, ja, zh | 1,234.5 |
| de, es, it, nl, pt | 1.234,5 or 1 234,5 |
| fr, pl, ru, sv | 1 234,5 |

For another language, a region such as de-CH, or a house style, give `--numbers` a sample with a fraction. A sample may show two group marks, to allow either:

    tmp/main --languages en,fr-CA --numbers "en=1 234,567.8" --numbers "fr-CA=1 234,5" samples/flood.en.txt samples/flood.fr.txt

## What's proved
- In each translation's alignment, every sentence of both texts belongs to exactly one group, and groups never cross. That the search always finishes is only tested.
- Two numbers are equal exactly when their values are, however many digits they have. In a group whose figures are all ordinary numbers, a value is reported just as many times as one side has it more than the other. Reading the numbers from the text is only tested, and so are dates and section numbers.
- A jump lands on the nearest passage that's a stop for its key, or stays put if there's none. Which passages are stops is only tested.

## What's only tested
- Splitting a text into sentences loses none of it, and a number reads the same in each of five notations. Both use generated texts.
- Passages hold every group once and in order, on generated alignments. The same passage is lit in every pane, and scrolling shows every word.
- The search finds the cheapest grouping, against trying every one on small inputs.
- The groups are the right ones, and omitted sentences stand alone, on the samples and on made-up reports of up to 20,000 sentences. Three texts of that size open in about 2 seconds.

The reader doesn't understand the languages, and its weights were tuned on the samples. An omitted sentence with no figure or name in it may show as a weak match, be blamed on a neighbor, or, if it's short, be missed.
