# Two couplets from a ghazal by Ghalib
di- le~ nā= dāñ= tu- jhe~ hu- ā~ kyā= hai~
ā= khi- ris= dar= d- kī~ da- vā= kyā= hai~

ham= haiñ~ mush= tā= q- au= r- vo~ be= zā= r-
yā= i- lā= hī~ ye~ mā= j- rā= kyā= hai~
