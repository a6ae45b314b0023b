Name,Old job,New job,Date
Elif Kaya,Engineer,Designer,2025-11-03
Bea Novak,Support agent,Account executive,2026-02-02
Priya Nair,Accountant,Account executive,2026-04-06
Kofi Mensah,Support agent,Engineer,2026-09-01
