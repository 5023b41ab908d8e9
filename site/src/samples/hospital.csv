system,browser,reader,task,devices,testers,typical_sign_ins,faulty_percent
Windows 11,Edge,Built-in slot,Office work,880,84,30,0
Windows 11,Chrome,Built-in slot,Office work,420,31,28,0
Windows 11,Edge,Built-in slot,On call,260,18,11,0
Windows 11,Edge,Badge tap,Ward rounds,340,2,900,0
Windows 11,Edge,Keyboard slot,Prescribing,310,6,40,0
Windows 11,Chrome,Keyboard slot,Office work,120,9,25,0
Windows 11,Chrome,Badge tap,Prescribing,90,0,0,0
Windows 11,Firefox,Built-in slot,Office work,12,12,26,0
Windows 10,Edge,Keyboard slot,Prescribing,640,0,0,0
Windows 10,Edge,Keyboard slot,Office work,380,3,24,0
Windows 10,Edge,Badge tap,Ward rounds,520,0,0,0
Windows 10,Firefox,Keyboard slot,Lab results,210,0,0,70
Windows 10,Chrome,Keyboard slot,Lab results,140,0,0,0
Windows 10,Chrome,Built-in slot,On call,35,0,0,0
Thin client,Firefox,Badge tap,Ward rounds,1150,0,0,40
Thin client,Firefox,Keyboard slot,Prescribing,460,0,0,0
Thin client,Chrome,Badge tap,Lab results,190,0,0,0
Thin client,Firefox,Keyboard slot,Office work,150,1,19,0
Android,Chrome,Phone NFC,Ward rounds,560,0,0,0
Android,Chrome,Phone NFC,On call,330,4,14,0
Android,Edge,Phone NFC,Prescribing,110,0,0,55
Android,Firefox,Phone NFC,Lab results,3,0,0,0
