system,browser,reader,task,devices,testers,typical_sign_ins,faulty_percent
Windows 11,Edge,Built-in slot,Desk sign-in,2840,148,34,0
Windows 11,Chrome,Built-in slot,Desk sign-in,1460,71,31,0
Windows 11,Edge,Built-in slot,Remote access,910,36,18,0
Windows 11,Chrome,Built-in slot,Remote access,520,14,16,0
Windows 11,Edge,Built-in slot,Signing forms,430,12,9,0
Windows 11,Edge,USB reader,Desk sign-in,610,9,29,0
Windows 11,Firefox,Built-in slot,Desk sign-in,240,5,27,0
Windows 11,Edge,Tap pad,Shared counter,380,1,2400,0
Windows 11,Chrome,USB reader,Signing forms,290,0,0,0
Windows 11,Chrome,USB reader,Desk sign-in,260,2,30,0
Windows 11,Firefox,USB reader,Signing forms,120,0,0,0
Windows 11,Edge,Bluetooth sled,Field visit,210,0,0,0
Windows 11,Chrome,Tap pad,Shared counter,150,0,0,0
Windows 11,Firefox,Built-in slot,Remote access,70,0,0,0
Windows 10,Edge,USB reader,Desk sign-in,1120,4,25,0
Windows 10,Chrome,USB reader,Shared counter,1240,0,0,45
Windows 10,Edge,USB reader,Signing forms,680,0,0,0
Windows 10,Chrome,USB reader,Desk sign-in,570,0,0,0
Windows 10,Edge,Tap pad,Shared counter,490,0,0,0
Windows 10,Edge,Built-in slot,Remote access,330,2,12,0
Windows 10,Firefox,USB reader,Signing forms,260,0,0,80
Windows 10,Firefox,USB reader,Desk sign-in,180,0,0,0
Windows 10,Chrome,Built-in slot,Field visit,140,0,0,0
Windows 10,Firefox,Tap pad,Shared counter,45,0,0,0
Windows 10,Edge,Bluetooth sled,Field visit,6,0,0,0
macOS,Safari,USB reader,Desk sign-in,540,11,26,0
macOS,Chrome,USB reader,Desk sign-in,410,6,28,0
macOS,Safari,USB reader,Remote access,310,0,0,0
macOS,Chrome,USB reader,Signing forms,170,0,0,0
macOS,Safari,USB reader,Signing forms,130,1,4,35
macOS,Firefox,USB reader,Remote access,60,0,0,0
macOS,Edge,USB reader,Desk sign-in,4,0,0,0
iPadOS,Safari,Bluetooth sled,Field visit,960,0,0,60
iPadOS,Safari,Tap pad,Shared counter,280,0,0,0
iPadOS,Safari,Bluetooth sled,Signing forms,220,0,0,0
iPadOS,Chrome,Bluetooth sled,Field visit,150,0,0,0
iPadOS,Edge,Bluetooth sled,Remote access,55,0,0,0
ChromeOS,Chrome,Tap pad,Shared counter,720,0,0,0
ChromeOS,Chrome,USB reader,Desk sign-in,300,3,22,0
ChromeOS,Chrome,USB reader,Remote access,190,0,0,0
ChromeOS,Chrome,USB reader,Signing forms,80,0,0,0
