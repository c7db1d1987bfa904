di- le~ nā= dāñ= tu- jhe~ hu- ā~ kyā= hai~
ā= khi- ris= dar= d- kī~ da- vā= kyā= hai~
