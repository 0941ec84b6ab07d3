From MAILER-DAEMON Mon Jan  4 09:00:05 2027
Return-Path: <>
Date: Mon,  4 Jan 2027 10:00:05 +0100 (CET)
From: MAILER-DAEMON@mail.example.edu (Mail Delivery System)
Subject: Undelivered Mail Returned to Sender
To: storage@example.edu
Auto-Submitted: auto-replied
MIME-Version: 1.0
Content-Type: multipart/report; report-type=delivery-status;
	boundary="4F2A1.1799053205/mail.example.edu"
Message-Id: <20270104090005.7B3C2@mail.example.edu>

This is a MIME-encapsulated message.

--4F2A1.1799053205/mail.example.edu
Content-Description: Notification
Content-Type: text/plain; charset=us-ascii

I'm sorry to have to inform you that your message could not
be delivered to one or more recipients. It's attached below.

--4F2A1.1799053205/mail.example.edu
Content-Description: Delivery report
Content-Type: message/delivery-status

Reporting-MTA: dns; mail.example.edu
Original-Envelope-Id: run7-ann
X-Postfix-Queue-ID: 4F2A1
Arrival-Date: Mon,  4 Jan 2027 10:00:00 +0100 (CET)

Final-Recipient: rfc822; ann@physics.example.edu
Original-Recipient: rfc822;ann@example.edu
Action: failed
Status: 5.1.1
Remote-MTA: dns; mx.physics.example.edu
Diagnostic-Code: smtp; 550 Recipient address
    rejected: User unknown

--4F2A1.1799053205/mail.example.edu
Content-Description: Undelivered Message
Content-Type: message/rfc822

From: storage@example.edu
To: ann@example.edu
Subject: You are over your quota
Message-Id:
 <w1@example.edu>

Your grace period ends on 11 January.

--4F2A1.1799053205/mail.example.edu--

