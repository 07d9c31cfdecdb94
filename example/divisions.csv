division,date,seat,member,vote
1,2026-01-20,Northgate,Ada Quill,aye
1,2026-01-20,Harbour,Ben Okoro,aye
1,2026-01-20,Eastmoor,Cerys Vane,no
1,2026-01-20,Westmoor,Dev Rao,abstain
2,2026-02-24,Northgate,Ada Quill,no
2,2026-02-24,Harbour,Ben Okoro,aye
2,2026-02-24,Westmoor,Dev Rao,no
2,2026-02-24,Westmoor,Dev Rao,no
3,2026-04-14,Harbour,Ben Okoro,no
3,2026-04-14,Harbour,Elin Marsh,aye
3,2026-04-14,Westmoor,Dev Rao,aye
3,2026-04-14,Northgate,Ada Quill,aye
3,2026-04-14,Northgate,Ada Quill,no
