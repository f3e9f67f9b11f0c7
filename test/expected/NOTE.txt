Edits that are in neither the working chapter nor the author's original

Working chapter:    one.txt
Author's original:  one original.txt
To review:          one final.txt
To review:          one copy.txt
To review:          one (2).txt

Edits are marked [-taken out-] and {+put in+}.


== At the start ==

one copy.txt, line 1: new paragraph
    {+ONE+}


== At line 1 ==

The working chapter:
    The rain fell on the harbour all night, and the boats stayed in, and the men
    who sailed them stayed in too.

The author's original:
    The rain fell on the harbour all nite, and the boats stayed in, and the men
    who owned them stayed in too.

one copy.txt, line 3: edited
    The rain fell on the harbour all nite, and the [-boats-]{+ships+} stayed in,
    and the men who sailed them stayed in too.

one (2).txt, line 1: a mix of the two, with no new words
    The rain fell on the harbour all night, and the boats stayed in, and the men
    who owned them stayed in too.


== At line 3 ==

The working chapter:
    Mara counted the lamps along the quay.

one (2).txt: lacks this paragraph


== At line 5 ==

The working chapter:
    By morning a ferry had gone.

one final.txt, line 5 and
one copy.txt, line 7: edited
    By morning{+,+} a ferry had gone.


== After line 5 ==

The working chapter:
    By morning a ferry had gone.

one final.txt, line 7: new paragraph
    {+Nobody would say who paid its crew.+}
