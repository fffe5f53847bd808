"""What the tests of printing share: the papers, and the check that no sheet has a note without its label."""

A4 = {"paperWidth": 8.27, "paperHeight": 11.69}
A5 = {"paperWidth": 5.83, "paperHeight": 8.27}
LETTER = {"paperWidth": 8.5, "paperHeight": 11}


def check_labeled(printed, notes):
    """Each of the `notes` is its label, and how often each of its words should be there. All of the words
    have to be printed, and a sheet needs a label once for each of its notes that the sheet has some of."""
    for label, counts in notes:
        for word, count in counts.items():
            assert sum(sheet.count(word) for sheet in printed) == count, word
        for number, sheet in enumerate(printed, 1):
            there = sum(it == label and any(word in sheet for word in words) for it, words in notes)
            assert sheet.count(label.replace(" ", "")) >= there, f"sheet {number} lacks: {label}\n{sheet}"
