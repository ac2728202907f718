item,milestone
Add a payee,
Check a payee's name,
Edit a payee,
Enter a payment,
Confirm with a passcode,
Daily limits,
Payment receipt,
Staff feedback form,Staff pilot
Fraud screening,
Sanctions screening,
Hold a suspect payment,
Release a held payment,
Payment history,
Search payments,
Notifications,
Screen reader support,
Help pages,
Support console,Public launch
Schedule a payment,
Standing orders,
Cancel a standing order,
Split a bill,
Request money,
Export statements,
