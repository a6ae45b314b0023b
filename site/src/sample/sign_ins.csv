Email,Tool,Last sign-in
maya@fernhill.example,Slack,2026-12-21
maya@fernhill.example,DocuSign,2026-12-18
daniel@fernhill.example,Slack,2026-12-26
daniel@fernhill.example,DocuSign,2026-12-28
priya@fernhill.example,Slack,2026-12-18
priya@fernhill.example,Salesforce,2026-12-21
priya@fernhill.example,DocuSign,2026-12-23
grace@fernhill.example,Slack,2026-12-13
grace@fernhill.example,Salesforce,2026-12-22
grace@fernhill.example,DocuSign,2026-12-27
omar@fernhill.example,Slack,2026-12-24
omar@fernhill.example,Salesforce,2026-12-10
omar@fernhill.example,DocuSign,2026-12-22
bea@fernhill.example,Slack,2026-12-25
bea@fernhill.example,Salesforce,2026-12-21
bea@fernhill.example,DocuSign,2026-12-28
declan@fernhill.example,Slack,2026-12-09
declan@fernhill.example,Salesforce,2026-12-14
declan@fernhill.example,DocuSign,2026-07-14
victor@fernhill.example,Slack,2026-10-30
victor@fernhill.example,Salesforce,2026-12-12
victor@fernhill.example,DocuSign,2026-10-27
ruth@fernhill.example,Slack,2026-12-21
ruth@fernhill.example,Xero,2026-12-08
ruth@fernhill.example,Gusto,2026-12-14
ruth@fernhill.example,Stripe,2026-12-17
sven@fernhill.example,Slack,2026-12-11
sven@fernhill.example,Xero,2026-12-17
sven@fernhill.example,Gusto,2026-12-25
sven@fernhill.example,Stripe,2026-08-21
mei@fernhill.example,Slack,2026-12-29
mei@fernhill.example,Xero,2026-12-29
mei@fernhill.example,Gusto,2026-12-10
mei@fernhill.example,Stripe,2026-12-14
tomas@fernhill.example,Slack,2026-12-10
tomas@fernhill.example,GitHub,2026-12-08
tomas@fernhill.example,AWS,2026-12-26
hana@fernhill.example,Slack,2026-12-28
hana@fernhill.example,GitHub,2026-12-24
hana@fernhill.example,AWS,2026-12-22
femi@fernhill.example,Slack,2026-12-19
femi@fernhill.example,GitHub,2026-12-12
femi@fernhill.example,AWS,2026-12-10
ingrid@fernhill.example,Slack,2026-12-24
ingrid@fernhill.example,GitHub,2026-12-27
ingrid@fernhill.example,AWS,2026-12-08
kofi@fernhill.example,Slack,2026-12-22
kofi@fernhill.example,GitHub,2026-12-11
kofi@fernhill.example,AWS,2026-12-27
leo@fernhill.example,Slack,2026-12-25
leo@fernhill.example,GitHub,2026-12-16
leo@fernhill.example,AWS,2026-12-29
aisha@fernhill.example,Slack,2026-12-08
aisha@fernhill.example,Zendesk,2026-12-21
noah@fernhill.example,Slack,2026-12-30
noah@fernhill.example,Zendesk,2026-12-21
yuki@fernhill.example,Slack,2026-12-26
yuki@fernhill.example,Zendesk,2026-12-11
carla@fernhill.example,Slack,2026-12-21
carla@fernhill.example,Zendesk,2026-12-16
zoe@fernhill.example,Slack,2026-12-26
zoe@fernhill.example,Figma,2026-12-18
arjun@fernhill.example,Slack,2026-12-20
arjun@fernhill.example,Figma,2026-12-30
elif@fernhill.example,Slack,2026-12-29
elif@fernhill.example,Figma,2026-12-25
nadia@fernhill.example,Slack,2026-12-19
nadia@fernhill.example,DocuSign,2026-12-12
priya@fernhill.example,Gusto,2026-05-29
priya@fernhill.example,Xero,2026-12-18
kofi@fernhill.example,Zendesk,2026-11-02
elif@fernhill.example,GitHub,2026-01-20
maya@fernhill.example,Stripe,2026-12-25
noah@fernhill.example,AWS,never
ingrid@fernhill.example,Figma,2026-12-13
leo@fernhill.example,Figma,2026-12-12
deploy-bot,AWS,2026-12-20
