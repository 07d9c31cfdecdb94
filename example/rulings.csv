division,line,ruling,seat,member,reason
3,14,strike,,,Ticked in error
3,12,amend,Eastmoor,Cerys Vane,The sheet had the old seat
2,7,uphold,,,Had resigned
