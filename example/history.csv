date,change,seat,holder,into
2026-01-05,create,Northgate,Ada Quill,
2026-01-05,create,Harbour,Ben Okoro,
2026-01-05,create,Eastmoor,Cerys Vane,
2026-01-05,create,Westmoor,Dev Rao,
2026-02-10,vacate,Harbour,,
2026-03-19,fill,Harbour,Elin Marsh,
2026-04-01,merge,Westmoor,,Eastmoor
