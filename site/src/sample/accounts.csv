Email,Tool,Role,Granted
maya@fernhill.example,Slack,Admin,2023-02-27
maya@fernhill.example,DocuSign,Member,2023-02-27
daniel@fernhill.example,Slack,Admin,2024-05-06
daniel@fernhill.example,DocuSign,Member,2024-05-06
priya@fernhill.example,Slack,Member,2024-03-04
priya@fernhill.example,Salesforce,Member,2026-04-06
priya@fernhill.example,DocuSign,Member,2026-04-06
grace@fernhill.example,Slack,Member,2024-07-22
grace@fernhill.example,Salesforce,Admin,2024-07-22
grace@fernhill.example,DocuSign,Member,2024-07-22
omar@fernhill.example,Slack,Member,2023-04-17
omar@fernhill.example,Salesforce,Member,2023-04-17
omar@fernhill.example,DocuSign,Member,2023-04-17
bea@fernhill.example,Slack,Member,2022-12-12
bea@fernhill.example,Salesforce,Member,2026-02-02
bea@fernhill.example,DocuSign,Member,2026-02-02
declan@fernhill.example,Slack,Member,2023-08-28
declan@fernhill.example,Salesforce,Member,2023-08-28
declan@fernhill.example,DocuSign,Member,2023-08-28
victor@fernhill.example,Slack,Member,2023-03-20
victor@fernhill.example,Salesforce,Admin,2023-03-20
victor@fernhill.example,DocuSign,Member,2023-03-20
ruth@fernhill.example,Slack,Member,2022-01-10
ruth@fernhill.example,Xero,Admin,2022-01-10
ruth@fernhill.example,Gusto,Member,2022-01-10
ruth@fernhill.example,Stripe,Admin,2022-01-10
sven@fernhill.example,Slack,Member,2024-01-29
sven@fernhill.example,Xero,Admin,2024-01-29
sven@fernhill.example,Gusto,Member,2024-01-29
sven@fernhill.example,Stripe,Member,2024-01-29
mei@fernhill.example,Slack,Member,2023-04-10
mei@fernhill.example,Xero,Member,2023-04-10
mei@fernhill.example,Gusto,Member,2023-04-10
mei@fernhill.example,Stripe,Admin,2023-04-10
tomas@fernhill.example,Slack,Member,2024-08-12
tomas@fernhill.example,GitHub,Admin,2024-08-12
tomas@fernhill.example,AWS,Admin,2024-08-12
hana@fernhill.example,Slack,Member,2022-12-19
hana@fernhill.example,GitHub,Member,2022-12-19
hana@fernhill.example,AWS,Admin,2022-12-19
femi@fernhill.example,Slack,Member,2022-11-28
femi@fernhill.example,GitHub,Member,2022-11-28
femi@fernhill.example,AWS,Admin,2022-11-28
ingrid@fernhill.example,Slack,Member,2024-09-23
ingrid@fernhill.example,GitHub,Member,2024-09-23
ingrid@fernhill.example,AWS,Member,2024-09-23
kofi@fernhill.example,Slack,Member,2023-02-13
kofi@fernhill.example,GitHub,Member,2026-09-01
kofi@fernhill.example,AWS,Member,2026-09-01
leo@fernhill.example,Slack,Member,2023-08-14
leo@fernhill.example,GitHub,Member,2023-08-14
leo@fernhill.example,AWS,Member,2023-08-14
aisha@fernhill.example,Slack,Member,2023-10-02
aisha@fernhill.example,Zendesk,Admin,2023-10-02
noah@fernhill.example,Slack,Member,2023-08-07
noah@fernhill.example,Zendesk,Member,2023-08-07
yuki@fernhill.example,Slack,Member,2023-07-31
yuki@fernhill.example,Zendesk,Member,2023-07-31
carla@fernhill.example,Slack,Member,2022-05-16
carla@fernhill.example,Zendesk,Member,2022-05-16
zoe@fernhill.example,Slack,Member,2023-06-05
zoe@fernhill.example,Figma,Admin,2023-06-05
arjun@fernhill.example,Slack,Member,2022-10-10
arjun@fernhill.example,Figma,Admin,2022-10-10
elif@fernhill.example,Slack,Member,2023-10-16
elif@fernhill.example,Figma,Member,2025-11-03
nadia@fernhill.example,Slack,Member,2023-10-16
nadia@fernhill.example,DocuSign,Admin,2023-10-16
priya@fernhill.example,Gusto,Admin,2024-09-16
priya@fernhill.example,Xero,Member,2024-03-04
kofi@fernhill.example,Zendesk,Admin,2023-02-13
elif@fernhill.example,GitHub,Member,2023-10-16
maya@fernhill.example,Stripe,Member,2023-02-27
noah@fernhill.example,AWS,Member,2026-06-10
ingrid@fernhill.example,Figma,Member,2024-09-23
leo@fernhill.example,Figma,Member,2023-08-14
deploy-bot,AWS,Member,2023-03-20
